// Chooses the parts' heights, both when Set levels is pressed and when a change stops the water.
// fitting.stet finds the levels for the most flow, and even falls are used if they come close.
import ./capacity { capacity, capacity_is_exact }
import ./design { Design, FishCount, station_of }
import ./fitting { differ_only_in_levels, fitted }
import ./hydraulics { Flow, Profile }
import ./limits { is_safe }
import ./parts { WaterLevel }

// The share of the most flow that even falls have to give.
const least_percent = 95

// The even falls that are tried, in centimeters. They're meant to be easy to build, and a fall
// under 10 cm leaves little room for error, while one of 3 m takes a whole story. Neither limits
// the loop, since fitted levels can have any fall.
const gentlest_fall = 10
const steepest_fall = 300

// Whether `found` is the design at levels that give at least 95% of the flow that any levels could.
pub spec fn is_well_leveled(found: Design, design: Design) -> Bool {
  differ_only_in_levels(found, design) and found.profile().circulates() and every other: Design {
    not (differ_only_in_levels(other, design) and other.profile().circulates())
      or found.profile().pumped_flow * 100 >= other.profile().pumped_flow * 95
  }
}

// What Set levels does. A loop that runs is given back as it is, if new levels would cost it flow
// or fish. So this only gives none if the loop is stopped, and no levels were found for it.
pub fn find_levels_no_worse(design: Design) -> Design? {
  claim if result is some(found) { found.profile().circulates() }
  claim if result is some(found) { identical(found, design) or is_well_leveled(found, design) }

  // A loop that runs loses no flow, and can still hold any stock that it could before.
  claim if design.profile().circulates() {
    result is some(found)
      and found.profile().pumped_flow >= design.profile().pumped_flow
      and every fish: FishCount { not is_safe(design, fish) or is_safe(found, fish) }
  }

  before = design.profile()
  if not before.circulates() { return find_levels(design) }
  found = find_levels(design, least_flow: before.pumped_flow) else return design

  // More flow can mean fewer fish, since air strips extra oxygen out on each pass.
  if (capacity(found) else 0) < (capacity(design) else 0) { return design }
  prove every fish: FishCount { not is_safe(design, fish) or is_safe(found, fish) } by {
    // In each loop, the safe stocks are just those up to its capacity.
    capacity_is_exact(design, fish)
    capacity_is_exact(found, fish)
  }

  found
}

// Leaves a loop that runs alone, and gives one that's stopped any levels that will start it.
pub fn mend_for_any_flow(edit design: Design) {
  claim identical(design, old design) or is_well_leveled(design, old design)

  if not design.profile().circulates() and find_levels(design) is some(mended) { design = mended }
}

// If a change has stopped a loop that ran, this looks first for levels with the flow that it had.
pub fn mend_for_former_flow(edit design: Design, before: Profile) {
  claim identical(design, old design) or is_well_leveled(design, old design)

  if not before.circulates() or design.profile().circulates() { return }
  match find_levels(design, least_flow: before.pumped_flow) {
    some(mended) => design = mended
    none => mend_for_any_flow(edit design)
  }
}

// Gives the same design at levels where it runs with at least this flow, or none if none were
// found. The tanks stay put.
pub fn find_levels(design: Design, least_flow: Flow = 1) -> Design? {
  claim if result is some(found) {
    found.profile().circulates() and found.profile().pumped_flow >= least_flow
  }

  claim if result is some(found) { is_well_leveled(found, design) }

  best = try fitted(design)
  most = best.profile().pumped_flow
  if most < least_flow { return none }

  // Even, round falls are the easiest to build, but they add lift, which costs flow.
  enough = max(least_flow, (most * least_percent).ceil_div(100))
  for step in [5, 1] {
    if evenly_leveled(design, step) is some(even) and even.profile().pumped_flow >= enough {
      return even
    }
  }

  best
}

// Gives every gravity pipe the same fall, which is a multiple of `step` centimeters.
fn evenly_leveled(design: Design, step: Int) -> Design? {
  require step >= 1
  claim if result is some(found) {
    found.profile().circulates() and differ_only_in_levels(found, design)
  }

  // Friction depends on the flow, which depends on the levels. So try steeper pipes until one
  // works.
  for fall in gentlest_fall..=steepest_fall by step {
    if stepped_down(copy design, fall) is some(attempt) and attempt.profile().circulates() {
      return attempt
    }
  }

  none
}

// Gives each gravity pipe this fall, working away from the tanks in both directions.
fn stepped_down(take design: Design, fall: Int) -> Design? {
  claim if result is some(found) { differ_only_in_levels(found, old design) }

  count = design.parts.size
  first_pump = try design.parts.find_where(part => part.is_pumping())
  for at in 1..=first_pump {
    level = design.parts[at - 1].level.units - fall - station_of(design.parts[at]).head
    design.parts[at].level = try level_at(level)
  }

  for at in reverse first_pump + 1..count {
    if design.parts[at].is_pumping() { continue }
    next = station_of(design.parts[(at + 1) % count])
    design.parts[at].level = try level_at(next.level + next.head + fall)
  }

  design
}

pub fn level_at(centimeters: Int) -> WaterLevel? {
  WaterLevel.of(parts.Hundredths.units(centimeters))
}
