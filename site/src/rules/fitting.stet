// Finds levels for the most flow, by working out each pipe's height from what it has to carry.
// Heights are in centimeters, and the tanks stay put.
import ./design { Design, station_of }
import ./hydraulics { Flow, can_pump, max_flow, max_height, rise_after, slower_loses_less }
import ./parts { Hundredths, Part }
import ./search { last_passing }

part proofs/fitting

// What the levels have to be for the loop to carry one flow.
data Heights {
  // How far above each part's water the next one's may be. Without a pump, that's negative.
  rises: List<Int>,
  // The lowest that each part can be, if the water is still to get from there to the tanks.
  lowest: List<Int>,
}

// Whether two loops have the same parts and pipes, with the tanks at the same level.
pub spec fn differ_only_in_levels(one: Design, other: Design) -> Bool {
  one.pipework == other.pipework
    and one.parts.size == other.parts.size
    and one.parts[0].level == other.parts[0].level
    and every at, part in one.parts {
      other.parts[at] == Part { ..part, level: other.parts[at].level }
    }
}

pub fn fitted(design: Design) -> Design? {
  claim if result is some(found) {
    found.profile().circulates() and differ_only_in_levels(found, design)
  }

  // No other levels give more flow.
  claim if result is some(found) {
    every other: Design {
      not (differ_only_in_levels(other, design) and other.profile().circulates())
        or other.profile().pumped_flow <= found.profile().pumped_flow
    }
  }

  flow: Flow = last_passing(
    1,
    max_flow,
    it => Flow.of(it) is some(tried) and heights_for(design, tried) is not none,
  )
  heights = try heights_for(design, flow)

  // The pipes back up unless some pump is held to this flow, by having to lift all that it can.
  // The weakest needs the least height for that.
  for brake in design.switched_on(:pump).sorted_by(at => heights.rises[at]) {
    attempt = placed(copy design, heights, brake)
    profile = attempt.profile()
    if profile.circulates() and profile.pumped_flow >= flow { return attempt }
  }

  none
}

fn heights_for(design: Design, flow: Flow) -> Heights? {
  require flow >= 1
  claim if result is none {
    every other: Design { not reaches(other, design, flow) }
  }

  count = design.parts.size
  var rises = List<Int>()
  for at in 0..count {
    invariant rises.size == at
    invariant every done in 0..at { most_rise(design, done, flow) == rises[done] }

    proof none_rises_more(design, flow, at)
    rises.push(try most_rise(design, at, flow))
  }

  // The last of these is the tanks again.
  tanks = Int(design.parts[0].level.units)
  var lowest = List.filled(count + 1, tanks)
  for at in reverse 0..count {
    invariant lowest.size == count + 1 and -max_height <= lowest[at] <= max_height
    invariant every other: Design {
      not reaches(other, design, flow) or lowest[at] <= level_of(other, at)
    }

    proof none_rises_more(design, flow, at)
    lowest[at] = max(lowest[at + 1] - rises[at], -max_height)
    if lowest[at] > max_height { return none }
  }

  if lowest[0] > tanks { none } else { Heights { rises, lowest } }
}

// How far above this part's water the next one's may be, or none if its pumps can't give the flow.
fn most_rise(design: Design, at: Size, flow: Flow) -> Int? {
  require at < design.parts.size and flow >= 1

  next = design.parts[if at + 1 < design.parts.size { at + 1 } else { 0 }]
  lift = if station_of(design.parts[at]).pump is some(pump) { try pump.lift_at(flow) } else { 0 }
  lift - design.pipework.friction(flow) - station_of(next).head
}

// The pumps at `brake` lift as far as they can, and any others only as far as is needed.
fn placed(take design: Design, heights: Heights, brake: Size) -> Design {
  claim differ_only_in_levels(result, old design)

  count = design.parts.size
  for at in 1..count {
    before = design.parts[at - 1]
    var level = before.level.units + heights.rises[at - 1]
    if before.is_pumping() and at - 1 != brake { level = min(level, before.level.units) }
    if at == brake {
      highest_next = if at + 1 == count { design.parts[0].level.units } else { max_height }
      level = min(level, highest_next - heights.rises[at])
    }

    design.parts[at].level = Hundredths.units(level.clamp(heights.lowest[at], max_height))
  }

  design
}
