// How close the loop is to each limit, and what would let it hold more.
import fields
import extra/data_table
import ../rules/design { Design }
import ../rules/limits { Limit }
import ../rules/standing { Check, checks, density_standing, worst_standing }
import ../rules/upgrades { upgrades }
import ../rules/water { Load }
import ../state
import ../state/answers
import ../state/part_edits
import ../views/numbers { decimal, density, euros, milligrams }
import ./columns { plain_column }

data Margin { limit: Text, now: Text, bound: Text, is_met: Bool, fish: Int? }
pub Margin is fields.Fields

fn margin_for(design: Design, load: Load, check: Check) -> Margin {
  (now, bound) = match check {
    :water(limit) => (worst_reading(design, limit), allowed(design, limit))
    :density => (density(density_standing(design, design.stock)), "≤ {design.limits.density}")
  }

  Margin {
    limit: check.title(),
    now,
    bound,
    is_met: check.is_met(design, load),
    fish: check.fish_allowed(design, load.flow),
  }
}

fn worst_reading(design: Design, limit: Limit) -> Text {
  if limit.is_waived(design) { return "Filter off" }
  readings = answers.readings(limit.substance) else return "Unsettled"
  worst = worst_standing(design, limit, readings) else return "No filter"
  "{milligrams(worst, limit.substance)} mg/L"
}

fn allowed(design: Design, limit: Limit) -> Text {
  sign = if limit.substance == :oxygen { "≥" } else { "≤" }
  "{sign} {decimal(limit.bound(design) / 10_000, 2)}"
}

pub view Headroom(load: Load) {
  live margins = checks.map(check => margin_for(state.current, load, check))
  live counts = @margins.filter_map(margin => margin.fish)
  live columns = [
    plain_column("limit", "Limit"),
    plain_column("now", "Now", numeric: true),
    plain_column("bound", "Allowed", numeric: true),
    plain_column("is_met", "Result"),
    plain_column("fish", "Fish that this limit allows"),
  ]
  live table = data_table.table(@margins, margin => margin.limit, @columns)

  <data_table.Table table={@table} label="Headroom" class="margins">
    view cell(margin, field) {
      match field {
        "is_met" if margin.is_met => <span class="status success">"Met"</span>
        "is_met" => <span class="status danger">"Broken"</span>
        "fish" => if margin.fish is some(fish) {
          <Bar fish={fish} all={@counts}/>
        } else {
          <span class="bar muted">"Never reached"</span>
        }
        else => "{@table.cell_text(margin, field)}"
      }
    }
  </data_table.Table>
  <Upgrades/>
}

view Bar(fish: Int, all: [Int]) {
  <span class="bar" class.tightest={all.min() == fish}>
    <span class="fill" style.width="{fish * 75 / max(all.max() else 0, 1)}%"></span>
    {fish.with_commas()}
  </span>
}

view Upgrades() {
  // These take a search for each part, so they wait for the end of a drag.
  live choices = upgrades(state.at_rest)

  <h2>"What one more would do"</h2>
  if @choices.is_empty() {
    <p class="muted">"No single extra unit would let this loop hold more fish."</p>
  }
  <div class="row">
    for upgrade in @choices key upgrade.part.id {
      <button class="plain upgrade" on.click={part_edits.add_units(upgrade.part.id, 1)}>
        <strong>"+{upgrade.more_fish.with_commas()} fish"</strong>
        <span>"Add one {upgrade.part.model.title.lower_ascii()}"</span>
        <small class="muted">{euros(upgrade.part.figures.price)}</small>
      </button>
    }
  </div>
}
