// The plan's thinnings, and the batch month by month.
import fields
import extra/data_table { Query }
import ../rules/batch { Forecast }
import ../rules/standing { density_standing }
import ../state
import ../views/numbers { density, to_the_gram }
import ./columns { plain_column }

const days_between_rows = 30

data Thinning { day: Text, fish: Text, weight: Text }
pub Thinning is fields.Fields

data Month { day: Text, fish: Text, weight: Text, feed: Text, density: Text, is_safe: Bool }
pub Month is fields.Fields

pub view Thinnings(plan: Forecast) {
  live rows = plan.days_where((_, day) => day.thinned > 0).map(at => Thinning {
    day: at.with_commas(),
    fish: plan.days[at].thinned.with_commas(),
    weight: to_the_gram(plan.days[at].stock.weight.units),
  })

  live columns = [
    plain_column("day", "Day"),
    plain_column("fish", "Fish taken", numeric: true),
    plain_column("weight", "Weight of each", numeric: true),
  ]
  live table = data_table.table(@rows, row => row.day, @columns)

  <h2>"Thinning"</h2>
  if @rows.is_empty() {
    <p class="muted">"No thinning takes any fish."</p>
  } else {
    <data_table.Table table={@table} label="Thinning" class="thinnings" cards={false}/>
    if has_pages(@rows.size) {
      <data_table.Footer table={@table} label="Pages of thinning"/>
    }
  }
}

fn month_at(plan: Forecast, at: Size) -> Month {
  day = plan.days[at]
  Month {
    day: "Day {at.with_commas()}{if at == plan.harvest_day() { ", harvest" } else { "" }}",
    fish: day.stock.fish.with_commas(),
    weight: to_the_gram(day.stock.weight.units),
    feed: to_the_gram(day.feed()),
    density: density(density_standing(state.current, day.stock)),
    is_safe: day.is_safe,
  }
}

pub view Months(plan: Forecast) {
  live rows = plan
    .days_where((at, _) => at % days_between_rows == 0 or at == plan.harvest_day())
    .map(at => month_at(plan, at))
  live columns = [
    plain_column("day", "When"),
    plain_column("fish", "Fish", numeric: true),
    plain_column("weight", "Weight of each", numeric: true),
    plain_column("feed", "Daily feed", numeric: true),
    plain_column("density", "Density", numeric: true),
    plain_column("is_safe", "Result"),
  ]
  live table = data_table.table(@rows, row => row.day, @columns)

  <h2>"Every 30th day, and harvest"</h2>
  <data_table.Table table={@table} label="The batch" class="months">
    view cell(row, field) {
      match field {
        "is_safe" if row.is_safe => <span class="status success">"Safe"</span>
        "is_safe" => <span class="status danger">"Fails"</span>
        else => "{@table.cell_text(row, field)}"
      }
    }
  </data_table.Table>
  if has_pages(@rows.size) {
    <data_table.Footer table={@table} label="Pages of the batch"/>
  }
}

fn has_pages(rows: Size) -> Bool { rows > Query {}.page_size }
