// Sets the parts at heights that let the water fall, with little to spare.
import ./design { Design, station_of }
import ./fitting { differ_only_in_levels, fitted }
import ./hydraulics { Flow }
import ./parts { WaterLevel }

// The share of the most flow that even falls have to give.
const least_percent = 95

// Whether `found` is the design at levels that give at least 95% of the flow that any levels could.
pub spec fn is_well_leveled(found: Design, design: Design) -> Bool {
  differ_only_in_levels(found, design) and found.profile().circulates() and every other: Design {
    not (differ_only_in_levels(other, design) and other.profile().circulates())
      or found.profile().pumped_flow * 100 >= other.profile().pumped_flow * 95
  }
}

// Gives the same design at levels where it runs with at least this flow, or none if none were
// found. The tanks stay put.
pub fn leveled(design: Design, least_flow: Flow = 1) -> Design? {
  claim if result is some(found) {
    found.profile().circulates() and found.profile().pumped_flow >= least_flow
  }

  claim if result is some(found) { is_well_leveled(found, design) }

  best = try fitted(design)
  most = best.profile().pumped_flow
  if most < least_flow { return none }

  // Even, round falls are the easiest to build, but they add lift, which costs flow.
  enough = max(least_flow, (most * least_percent).ceil_div(100))
  for step in [5, 1] {
    if evenly_leveled(design, step) is some(even) and even.profile().pumped_flow >= enough {
      return even
    }
  }

  best
}

// Gives every gravity pipe the same fall, which is a multiple of `step` centimeters.
fn evenly_leveled(design: Design, step: Int) -> Design? {
  require step >= 1
  claim if result is some(found) {
    found.profile().circulates() and differ_only_in_levels(found, design)
  }

  // Friction depends on the flow, which depends on the levels. So try steeper pipes until one
  // works.
  for fall in 10..=300 by step {
    if stepped_down(copy design, fall) is some(attempt) and attempt.profile().circulates() {
      return attempt
    }
  }

  none
}

// Gives each gravity pipe this fall, working away from the tanks in both directions.
fn stepped_down(take design: Design, fall: Int) -> Design? {
  claim if result is some(found) { differ_only_in_levels(found, old design) }

  count = design.parts.size
  first_pump = try design.parts.find_where(part => part.is_pumping())
  for at in 1..=first_pump {
    level = design.parts[at - 1].level.units - fall - station_of(design.parts[at]).head
    design.parts[at].level = try level_at(level)
  }

  for at in reverse first_pump + 1..count {
    if design.parts[at].is_pumping() { continue }
    next = station_of(design.parts[(at + 1) % count])
    design.parts[at].level = try level_at(next.level + next.head + fall)
  }

  design
}

pub fn level_at(centimeters: Int) -> WaterLevel? {
  WaterLevel.of(parts.Hundredths.units(centimeters))
}
