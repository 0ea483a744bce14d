import ./design { Biology, Limits, Stock }
import ./farms { Farm, awkward_farm }
import ./parts { Part }
import ./samples { Sample }

const lax = Limits {
  oxygen: 0.1,
  filter_oxygen: 0.1,
  ammonia: 1000,
  solids: 1000,
  nitrate: 1000,
  density: 500,
}

// The grow-out hall runs at 177.3 m³/h, which is 4,255.2 m³ a day, and each fish eats 50 g.
fn capacity_with(limits: Limits) -> FishCount? {
  capacity(Design { ..Sample.grow_out.design(), limits })
}

// 120 m³ at 30 kg/m³ is exactly 720 fish.
expect capacity_with(Limits { ..lax, density: 30 }) == 720

// A lap removes 1 − 0.5 × (1 − 1.5 / 177.3) = 50.423% of the solids. So 5 mg/L is 10,728 g a day,
// at 12.5 g a fish.
expect capacity_with(Limits { ..lax, solids: 5 }) == 858

// Likewise it removes 60.338% of the ammonia. So 0.5 mg/L is 1,283.8 g a day, at 1.75 g a fish.
expect capacity_with(Limits { ..lax, ammonia: 0.5 }) == 733

// The cone can't reach 30 mg/L, even with nothing to supply.
expect capacity_with(Limits { ..lax, oxygen: 30 }) is none
expect capacity_with(Limits { ..lax, filter_oxygen: 30 }) is none

test "the verdict gets worse as fish are added" {
  var design = Sample.grow_out.design()
  expect verdict(design) == :sound
  design.stock.fish = 1700
  expect verdict(design) == :over_limit
  design.stock.fish = 5000
  expect verdict(design) == :unsettled
}

test "every sample works, apart from the troubled one" {
  expect verdict(each(Sample.grow_out, Sample.broodstock, Sample.nursery).design()) == :sound
  expect verdict(Sample.troubled.design()) == :stopped
  expect capacity(Sample.troubled.design()) is none
}

test "a stock is sound just if it's within the capacity" (farm: Farm) {
  design = farm.design()
  expect (verdict(design) == :sound) == (design.stock.fish <= (capacity(design) else 0))
}

test "an awkward farm is sound at its capacity, and not with one more fish" (seed: u32) {
  var design = awkward_farm(seed)
  most = capacity(design) else 0
  design.stock.fish = max(most, 1)
  expect (verdict(design) == :sound) == (most > 0)
  design.stock.fish = most + 1
  expect verdict(design) is :over_limit | :unsettled
}

test "extreme figures still get an answer" (
  farm: Farm,
  stock: Stock,
  part: Part,
  biology: Biology,
  limits: Limits,
) {
  var design = Design { ..farm.design(), stock, biology, limits }
  design.parts[part.id % design.parts.size].figures = part.figures
  expect (verdict(design) == :sound) == (stock.fish <= (capacity(design) else 0))
}

test "with one stage off, the hall holds what the rest can keep up with" {
  // These are the screen, the drain, the moving beds and the cone.
  (at, fish, expected) = each(
    (1, 43, Verdict.over_limit),
    (2, 0, Verdict.unsettled),
    (3, 24, Verdict.over_limit),
    (5, 176, Verdict.unsettled),
  )
  var design = Sample.grow_out.design()
  design.parts[at].is_on = false
  expect (capacity(design) else 0) == fish and verdict(design) == expected
}

test "a filter that's off isn't held to the limit on filter oxygen, but another that's on is" {
  var design = Sample.grow_out.design()
  design.limits.filter_oxygen = 30
  design.parts[3].is_on = false
  expect capacity(design) == 24
  design.parts[1] = Part(1, :moving_bed, 1.0)
  expect capacity(design) is none
}
