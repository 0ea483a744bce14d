import ../rules/capacity { verdict }
import ../rules/farms { awkward_farm }
import ../rules/parts { Part, WaterLevel }
import ../rules/samples { Sample }

test "a loop that fails is given a reason, and one that's sound isn't" (
  seed: u32,
  at: u8,
  level: WaterLevel?,
  off: u8?,
) {
  var design = awkward_farm(seed)
  if level is some(moved) { design.parts[at % design.parts.size].level = moved }
  if off is some(stage) {
    design.parts[1 + stage % (design.parts.size - 1)].is_on = false
  }

  found = problems(design)
  expect found.is_empty() == (verdict(design) == :sound)
  expect (broken_limits(design) == "It meets every limit.") == (verdict(design) == :sound)
  expect found.any(it => it.contains("runs out") or it.contains("building up"))
    == (verdict(design) == :unsettled)
}

test "a loop that fails for want of a stage says that it's off" {
  (sample, at, problem) = each(
    (Sample.grow_out, 2, "Nitrate keeps building up: the drain and refill is off."),
    (Sample.grow_out, 4, "Every pump is off, and water can't fall all the way round a loop."),
    (Sample.grow_out, 5, "Oxygen runs out: the oxygen cone is off."),
    (Sample.nursery, 4, "Oxygen runs out: the trickling tower is off."),
  )
  var design = sample.design()
  design.parts[at].is_on = false
  expect problems(design)[0] == problem
}

test "water can't climb past pumps that are off, even if others are on" {
  var design = Sample.grow_out.design()
  design.parts.insert(4, Part(9, :high_lift_pump, -7.2, units: 2))
  design.parts[4].is_on = false
  expect problems(design) == [
    "Water can't run uphill from the high-lift pump, which is off, to the high-lift pump. It needs 7.26 m more fall.",
  ]
}
