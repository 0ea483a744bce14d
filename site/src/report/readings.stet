// The figures from the side view as a table, for a small screen or a screen reader.
import fields
import extra/data_table
import ../rules/standing { stage_water }
import ../rules/water { Substance }
import ../state
import ../state/answers
import ../views/numbers { milligrams }
import ./columns { plain_column }

data Stage { at: Int, part: Text, oxygen: Text, ammonia: Text, solids: Text, nitrate: Text }
pub Stage is fields.Fields

fn leaving(at: Size, substance: Substance) -> Text {
  all = answers.readings(substance) else return "Unsettled"
  milligrams(stage_water(state.current, substance, all, at).leaving, substance)
}

pub view Readings() {
  live stages = List.filled_by(state.current.parts.size, at => Stage {
    at,
    part: state.current.parts[at].model.title,
    oxygen: leaving(at, :oxygen),
    ammonia: leaving(at, :ammonia),
    solids: leaving(at, :solids),
    nitrate: leaving(at, :nitrate),
  })

  live columns = [
    plain_column("part", "Water leaving"),
    plain_column("oxygen", "Oxygen, mg/L", numeric: true),
    plain_column("ammonia", "Ammonia, mg/L", numeric: true),
    plain_column("solids", "Solids, mg/L", numeric: true),
    plain_column("nitrate", "Nitrate, mg/L", numeric: true),
  ]
  live table = data_table.table(@stages, stage => "{stage.at}", @columns)

  <data_table.Table table={@table} label="Settled water"/>
  <p class="muted">
    "These are taken once any bypassed water has mixed back in. "
    "The limit on filter oxygen is checked before that, at the filter's own outlet."
  </p>
}
