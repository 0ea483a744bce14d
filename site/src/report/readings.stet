// The figures from the side view as a table, for a small screen or a screen reader.
import fields
import extra/data_table
import ../rules/limits { limit_at }
import ../rules/water { Substance }
import ../state
import ../views/numbers { milligrams }
import ./columns { plain_column }

data Stage { at: Int, part: Text, oxygen: Text, ammonia: Text, solids: Text, nitrate: Text }
pub Stage is fields.Fields

fn leaving(at: Size, substance: Substance) -> Text {
  all = state.readings(substance) else return "Unsettled"

  // A limit isn't on the water that leaves a stage, if a bypass has changed it.
  limit = if all[at].after == all[at].inside {
    limit_at(state.current, at, substance)
  } else {
    none
  }

  milligrams(all[at].after, substance, limit: limit?.bound(state.current))
}

pub view Readings() {
  live stages = List.filled_by(state.current.parts.size, at => Stage {
    at,
    part: state.current.parts[at].model.title,
    oxygen: leaving(at, :oxygen),
    ammonia: leaving(at, :ammonia),
    solids: leaving(at, :solids),
    nitrate: leaving(at, :nitrate),
  })

  live columns = [
    plain_column("part", "Water leaving"),
    plain_column("oxygen", "Oxygen, mg/L", numeric: true),
    plain_column("ammonia", "Ammonia, mg/L", numeric: true),
    plain_column("solids", "Solids, mg/L", numeric: true),
    plain_column("nitrate", "Nitrate, mg/L", numeric: true),
  ]
  live table = data_table.table(@stages, stage => "{stage.at}", @columns)

  <data_table.Table table={@table} label="Settled water"/>
  <p class="muted">
    "These are taken once any bypassed water has mixed back in. "
    "The limit on filter oxygen is checked before that, at the filter's own outlet."
  </p>
}
