// How close the loop is to each limit, and what would let it hold more.
import fields
import extra/data_table
import ../rules/design { Design }
import ../rules/feeding { feed_allowed }
import ../rules/limits { Limit, room_for }
import ../rules/upgrades { upgrades }
import ../rules/water { Load }
import ../state
import ../views/numbers { decimal, density, euros, milligrams }
import ./columns { plain_column }

// `fish` is how many this limit alone would allow, or none if no amount of feed would break it.
data Margin { limit: Text, now: Text, bound: Text, is_met: Bool, fish: Int? }
pub Margin is fields.Fields

fn density_margin(design: Design) -> Margin {
  Margin {
    limit: "Density",
    now: density(design, design.stock),
    bound: "≤ {design.limits.density}",
    is_met: design.stock.fish <= room_for(design),
    fish: room_for(design),
  }
}

fn water_margin(design: Design, load: Load, limit: Limit) -> Margin {
  sign = if limit.substance == :oxygen { "≥" } else { "≤" }
  Margin {
    limit: limit.title,
    now: worst_reading(design, limit),
    bound: "{sign} {decimal(limit.bound(design) / 10_000, 2)}",
    is_met: limit.is_met(design, load),
    fish: feed_allowed(design, load.flow, [limit]).map(feed => design.stock.fish_fed_by(feed)),
  }
}

// Only the limit on filter oxygen can apply to several stages, and there the lowest is the worst.
fn worst_reading(design: Design, limit: Limit) -> Text {
  if limit.is_waived(design) { return "Filter off" }
  readings = state.readings(limit.substance) else return "Unsettled"
  var watched = List<Int>()
  for at, reading in readings {
    if limit.applies_at(design, at) { watched.push(reading.inside) }
  }

  worst = watched.min() else return "No filter"
  "{milligrams(worst, limit.substance, limit: limit.bound(design))} mg/L"
}

pub view Headroom(load: Load) {
  live margins = Limit.all.map(limit => water_margin(state.current, load, limit))
    + [density_margin(state.current)]
  live counts = @margins.filter_map(margin => margin.fish)
  live columns = [
    plain_column("limit", "Limit"),
    plain_column("now", "Now", numeric: true),
    plain_column("bound", "Allowed", numeric: true),
    plain_column("is_met", "Result"),
    plain_column("fish", "Fish that this limit allows"),
  ]
  live table = data_table.table(@margins, margin => margin.limit, @columns)

  <data_table.Table table={@table} label="Headroom" class="margins">
    view cell(margin, field) {
      match field {
        "is_met" if margin.is_met => <span class="status success">"Met"</span>
        "is_met" => <span class="status danger">"Broken"</span>
        "fish" => if margin.fish is some(fish) {
          <Bar fish={fish} all={@counts}/>
        } else {
          <span class="bar muted">"Never reached"</span>
        }
        else => "{@table.cell_text(margin, field)}"
      }
    }
  </data_table.Table>
  <Upgrades/>
}

view Bar(fish: Int, all: [Int]) {
  <span class="bar" class.tightest={all.min() == fish}>
    <span class="fill" style.width="{fish * 75 / max(all.max() else 0, 1)}%"></span>
    {fish.with_commas()}
  </span>
}

view Upgrades() {
  // These take a search for each part, so they wait for the end of a drag.
  live choices = upgrades(state.at_rest)

  <h2>"What one more would do"</h2>
  if @choices.is_empty() {
    <p class="muted">"No single extra unit would let this loop hold more fish."</p>
  }
  <div class="row">
    for upgrade in @choices key upgrade.part.id {
      <button class="plain upgrade" on.click={state.add_units(upgrade.part.id, 1)}>
        <strong>"+{upgrade.more_fish.with_commas()} fish"</strong>
        <span>"Add one {upgrade.part.model.title.lower_ascii()}"</span>
        <small class="muted">{euros(upgrade.part.figures.price)}</small>
      </button>
    }
  </div>
}
