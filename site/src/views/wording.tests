import ../rules/capacity { verdict }
import ../rules/farms { awkward_farm }
import ../rules/parts { WaterLevel }

test "a loop that fails is given a reason, and one that's sound isn't" (
  seed: u32,
  at: u8,
  level: WaterLevel?,
) {
  var design = awkward_farm(seed)
  if level is some(moved) { design.parts[at % design.parts.size].level = moved }
  found = problems(design)
  expect found.is_empty() == (verdict(design) == :sound)
  expect (broken_limits(design) == "It meets every limit.") == (verdict(design) == :sound)
  expect found.any(it => it.contains("runs out") or it.contains("building up"))
    == (verdict(design) == :unsettled)
}
