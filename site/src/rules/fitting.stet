// Finds levels for the most flow, by working out each pipe's height from what it has to carry.
// Heights are in centimeters, and the tanks stay put.
import ./design { Design, station_of }
import ./hydraulics { Flow, max_flow, max_height }
import ./parts { Hundredths }
import ./search { last_passing }

// What the levels have to be for the loop to carry one flow.
data Room {
  // How far above each part's water the next one's may be. Without a pump, that's negative.
  rises: List<Int>,
  // The lowest that each part can be, if the water is still to get from there to the tanks.
  lowest: List<Int>,
}

pub fn fitted(design: Design) -> Design? {
  claim if result is some(found) { found.profile().circulates() }

  flow: Flow = last_passing(
    1,
    max_flow,
    it => Flow.of(it) is some(tried) and room_at(design, tried) is not none,
  )
  room = try room_at(design, flow)

  // The pipes back up unless some pump is held to this flow, by having to lift all that it can.
  // The weakest needs the least height for that.
  for brake in design.switched_on(:pump).sorted_by(at => room.rises[at]) {
    attempt = placed(copy design, room, brake)
    if attempt.profile().circulates() { return attempt }
  }

  none
}

fn room_at(design: Design, flow: Flow) -> Room? {
  require flow >= 1

  stations = design.parts.map(station_of)
  var rises = List<Int>()
  for at, here in stations {
    lift = if here.pump is some(pump) { try pump.lift_at(flow) } else { 0 }
    rises.push(lift - design.pipework.friction(flow) - stations[(at + 1) % stations.size].head)
  }

  // The last of these is the tanks again.
  var lowest = List.filled(stations.size + 1, Int(stations[0].level))
  for at in reverse 0..stations.size {
    lowest[at] = max(lowest[at + 1] - rises[at], -max_height)
    if lowest[at] > max_height { return none }
  }

  if lowest[0] > stations[0].level { none } else { Room { rises, lowest } }
}

// The pumps at `brake` lift as far as there's room for, and any others only as far as is needed.
fn placed(take design: Design, room: Room, brake: Size) -> Design {
  count = design.parts.size
  for at in 1..count {
    before = design.parts[at - 1]
    var level = before.level.units + room.rises[at - 1]
    if before.is_pumping() and at - 1 != brake { level = min(level, before.level.units) }
    if at == brake {
      highest_next = if at + 1 == count { design.parts[0].level.units } else { max_height }
      level = min(level, highest_next - room.rises[at])
    }

    design.parts[at].level = Hundredths.units(level.clamp(room.lowest[at], max_height))
  }

  design
}
