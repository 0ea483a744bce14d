// Changes to a design's list of parts.
import ./capacity { capacity, capacity_is_exact }
import ./design { Design, FishCount, max_parts }
import ./hydraulics { Profile }
import ./leveling { is_well_leveled, leveled }
import ./limits { is_safe }
import ./parts { DailyRating, Hundredths, Model, Part, Tenths, UnitFlow, Units, sample_figures }

// Adds a part where it's usually fitted, and returns its id, or none if the loop is full.
pub fn add_part(edit design: Design, model: Model) -> u8? {
  require model.kind != :tanks

  if design.parts.size == max_parts { return none }
  var id: u8 = 0
  while design.parts.any(part => part.id == id) { id += 1 }

  at = usual_place(design.parts, model)
  design.parts.insert(at, Part(id, model, design.parts[at - 1].level))
  level_if_stopped(edit design)
  id
}

fn usual_place(parts: [Part], model: Model) -> Size {
  first_pump = parts.find_where(part => part.model.kind == :pump) else parts.size
  first_oxygen = parts.find_where(part => part.model.kind == :oxygen) else parts.size
  lowest = parts.map(part => part.level).min()
  match model.kind {
    :tanks | :screen => 1
    // Anything that blows air goes before pure oxygen, which it would strip out again.
    :biofilter | :oxygen if model is :trickling_tower | :air_basin => first_oxygen
    :biofilter | :exchange => min(first_pump, first_oxygen)
    :oxygen => parts.size
    :pump if first_pump < parts.size => first_pump
    :pump => 1 + (parts.find_last_where(part => part.level == lowest) else 0)
  }
}

// Swaps a part for another of its kind, which brings its own sample figures.
pub fn swap_model(edit design: Design, at: Size, model: Model) {
  require at < design.parts.size and design.parts[at].model.kind == model.kind

  design.parts[at] = Part { ..design.parts[at], model, figures: sample_figures(model) }
  level_if_stopped(edit design)
}

// More pumps need more fall, so this may set the levels of a running loop again.
pub fn set_units(edit design: Design, at: Size, units: Units) {
  require at < design.parts.size

  before = design.profile()
  design.parts[at].units = units
  keep_flowing(edit design, before)
}

// This moves no levels, even if the loop then stops, so that switching back restores it.
pub fn switch_stage(edit design: Design, at: Size, is_on: Bool) {
  require 0 < at < design.parts.size
  claim identical(design, Design { ..old design, parts: design.parts })
  claim design.parts.size == old design.parts.size and every index, was in old design.parts {
    design.parts[index] == if index == at { Part { ..was, is_on } } else { was }
  }

  design.parts[at].is_on = is_on
}

// Every answer is worked out from the design alone, so those come back too.
pub proof fn switches_back(design: Design, at: Size) {
  require 0 < at < design.parts.size and design.parts[at].is_on
  claim identical(off_and_on(design, at), design)
}

spec fn off_and_on(design: Design, at: Size) -> Design {
  require 0 < at < design.parts.size

  var switched = design
  switch_stage(edit switched, at, false)
  switch_stage(edit switched, at, true)
  switched
}

// Gives a stage one more unit. If it's full, its units grow by that much between them.
pub fn enlarge(edit design: Design, at: Size) {
  require at < design.parts.size

  before = design.profile()
  var part = copy design.parts[at]
  if Units.of(part.units + 1) is some(units) {
    part.units = units
  } else {
    // A figure that's near the most that can be entered stays as it is.
    (flow, rating) = (part.figures.flow, part.figures.rating)
    part.figures.flow = UnitFlow.of(flow + Tenths.units(flow.units.ceil_div(part.units))) else flow
    part.figures.rating =
      DailyRating.of(rating + Hundredths.units(rating.units.ceil_div(part.units))) else rating
  }

  design.parts[at] = part
  keep_flowing(edit design, before)
}

// If a change stopped the loop, this looks for levels that give it the flow that it had.
fn keep_flowing(edit design: Design, before: Profile) {
  claim identical(design, old design) or is_well_leveled(design, old design)

  if not before.circulates() or design.profile().circulates() { return }
  match leveled(design, least_flow: before.pumped_flow) {
    some(mended) => design = mended
    none => level_if_stopped(edit design)
  }
}

pub fn level_if_stopped(edit design: Design) {
  claim identical(design, old design) or is_well_leveled(design, old design)

  if not design.profile().circulates() and leveled(design) is some(mended) { design = mended }
}

// What Set levels does. It gives none if the loop is stopped, and no levels were found for it.
pub fn releveled(design: Design) -> Design? {
  claim if result is some(found) { found.profile().circulates() }
  claim if result is some(found) { identical(found, design) or is_well_leveled(found, design) }

  // A loop that runs loses no flow, and can still hold any stock that it could before.
  claim if design.profile().circulates() {
    result is some(found)
      and found.profile().pumped_flow >= design.profile().pumped_flow
      and every fish: FishCount { not is_safe(design, fish) or is_safe(found, fish) }
  }

  before = design.profile()
  if not before.circulates() { return leveled(design) }
  found = leveled(design, least_flow: before.pumped_flow) else return design

  // More flow can mean fewer fish, since air strips extra oxygen out on each pass.
  if (capacity(found) else 0) < (capacity(design) else 0) { return design }
  prove every fish: FishCount { not is_safe(design, fish) or is_safe(found, fish) } by {
    // In each loop, the safe stocks are just those up to its capacity.
    capacity_is_exact(design, fish)
    capacity_is_exact(found, fish)
  }

  found
}
