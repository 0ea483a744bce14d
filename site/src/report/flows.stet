// Where the water goes: how it gets from each part to the next, and how it splits and merges.
import fields
import extra/data_table
import ../rules/design { Design }
import ../rules/hydraulics { Flow, Leg }
import ../rules/junctions { Node, Pipe }
import ../state
import ../state/answers
import ../views/numbers { decimal, meters }
import ./columns { plain_column }

data Fall { at: Int, from: Text, level: Text, to: Text, how: Text }
pub Fall is fields.Fields

fn describe(leg: Leg) -> Text {
  match leg {
    :falls(spare) => "Falls, with {meters(spare)} to spare"
    :pumped(lift) => "Pumped, against {meters(max(lift, 0))} of head"
    :uphill(short) => "Uphill, and {meters(short)} short"
    :backs_up(short) => "Backs up, and is {meters(short)} short"
    :stalls(lift) => "Can't be lifted {meters(lift)}"
  }
}

fn falls_of(design: Design, legs: [Leg]) -> List<Fall> {
  List.filled_by(legs.size, at => Fall {
    at,
    from: design.parts[at].model.title,
    level: meters(design.parts[at].level.units),
    to: design.parts[(at + 1) % legs.size].model.title,
    how: describe(legs[at]),
  })
}

pub view Falls() {
  live columns = [
    plain_column("from", "From"),
    plain_column("level", "Water level", numeric: true),
    plain_column("to", "To"),
    plain_column("how", "How it gets there"),
  ]
  live table =
    data_table.table(falls_of(state.current, answers.profile.legs), fall => "{fall.at}", @columns)

  <data_table.Table table={@table} label="Levels"/>
  <p class="muted">
    "Each fall has to cover the head that the next part needs, and "
    "{meters(state.current.pipework.friction(answers.profile.pumped_flow))} of friction in the pipe."
  </p>
}

data Junction { id: Int, place: Text, arriving: Text, leaving: Text }
pub Junction is fields.Fields

fn label_of(pipe: Pipe) -> Text {
  name = match (pipe.from, pipe.to) {
    (:supply, _) => "new water"
    (_, :drain) => "drained"
    (:split(_), :merge(_)) => "bypassed"
    (:merge(_), _) => "main pipe"
    else => "through it"
  }

  "{decimal(pipe.flow, 1)} {name}"
}

fn junctions_of(design: Design, flow: Flow) -> List<Junction> {
  pipes = design.pipes(flow).filter(pipe => pipe.flow > 0)
  var found = List<Junction>()
  for at, part in design.parts {
    for (side, node) in [("Before", Node.split(at)), ("After", Node.merge(at))] {
      found.push(Junction {
        id: found.size,
        place: "{side} the {part.model.title.lower_ascii()}",
        arriving: pipes.filter(pipe => pipe.to == node).map(label_of).join(" + "),
        leaving: pipes.filter(pipe => pipe.from == node).map(label_of).join(" + "),
      })
    }
  }

  found
}

pub view Junctions(flow: Flow) {
  live columns = [
    plain_column("place", "Junction"),
    plain_column("arriving", "In, m³/h"),
    plain_column("leaving", "Out, m³/h"),
  ]
  live table =
    data_table.table(junctions_of(state.current, flow), junction => "{junction.id}", @columns)

  <data_table.Table table={@table} label="Junctions"/>
  <p class="muted">
    "A part takes as much as it's rated for, and the rest goes round it untreated."
  </p>
}
