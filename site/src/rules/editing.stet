// Changes to a design's list of parts.
import ./design { Design, max_parts }
import ./leveling { mend_for_any_flow, mend_for_former_flow }
import ./parts { Model, Part, Units, sample_figures }

// Adds a part where it's usually fitted, and returns its id, or none if the loop is full.
pub fn add_part(edit design: Design, model: Model) -> u8? {
  require model.kind != :tanks

  if design.parts.size == max_parts { return none }
  var id: u8 = 0
  while design.parts.any(part => part.id == id) { id += 1 }

  at = usual_place(design.parts, model)
  design.parts.insert(at, Part(id, model, design.parts[at - 1].level))
  mend_for_any_flow(edit design)
  id
}

fn usual_place(parts: [Part], model: Model) -> Size {
  first_pump = parts.find_where(part => part.model.kind == :pump) else parts.size
  first_oxygen = parts.find_where(part => part.model.kind == :oxygen) else parts.size
  lowest = parts.map(part => part.level).min()
  match model.kind {
    :tanks | :screen => 1
    // Anything that blows air goes before pure oxygen, which it would strip out again.
    :biofilter | :oxygen if model is :trickling_tower | :air_basin => first_oxygen
    :biofilter | :exchange => min(first_pump, first_oxygen)
    :oxygen => parts.size
    :pump if first_pump < parts.size => first_pump
    :pump => 1 + (parts.find_last_where(part => part.level == lowest) else 0)
  }
}

// Swaps a part for another of its kind, which brings its own sample figures.
pub fn swap_model(edit design: Design, at: Size, model: Model) {
  require at < design.parts.size and design.parts[at].model.kind == model.kind

  design.parts[at] = Part { ..design.parts[at], model, figures: sample_figures(model) }
  mend_for_any_flow(edit design)
}

// More pumps need more fall, so this may set the levels of a running loop again.
pub fn set_units(edit design: Design, at: Size, units: Units) {
  require at < design.parts.size

  before = design.profile()
  design.parts[at].units = units
  mend_for_former_flow(edit design, before)
}

// This moves no levels, even if the loop then stops, so that switching back restores it.
pub fn switch_stage(edit design: Design, at: Size, is_on: Bool) {
  require 0 < at < design.parts.size
  claim identical(design, Design { ..old design, parts: design.parts })
  claim design.parts.size == old design.parts.size and every index, was in old design.parts {
    design.parts[index] == if index == at { Part { ..was, is_on } } else { was }
  }

  design.parts[at].is_on = is_on
}

// Every answer is worked out from the design alone, so those come back too.
pub proof fn switches_back(design: Design, at: Size) {
  require 0 < at < design.parts.size and design.parts[at].is_on
  claim identical(off_and_on(design, at), design)
}

spec fn off_and_on(design: Design, at: Size) -> Design {
  require 0 < at < design.parts.size

  var switched = design
  switch_stage(edit switched, at, false)
  switch_stage(edit switched, at, true)
  switched
}
