import ./editing { add_part, set_units, swap_model }
import ./farms { Farm, awkward_farm, hand_leveled_farm, switched_farm }
import ./parts { Model, Part, Units }
import ./samples { Sample }

fn levels(design: Design?) -> List<Int>? { (try design).parts.map(part => Int(part.level.units)) }

test "leveling steps down from the tanks to the pump, and back up from them" {
  // A fall of 15 cm is less than the friction, so each pipe gets 20.
  expect levels(find_levels(Sample.grow_out.design())) == some([150, 110, 90, 60, 40, 180])
}

test "no levels can mend a loop with no pump, or one that's too weak" {
  var design = Sample.grow_out.design()
  swap_model(edit design, 4, :low_lift_pump)
  expect design.parts[4].figures.head == 4 and find_levels(design) is none
  design.parts.retain(part => part.id != 4)
  expect find_levels(design) is none
}

test "a pump with little lift to spare can still be leveled" {
  var design = Sample.grow_out.design()

  // The parts need 5.40 m of head between them, so six falls of 10 cm would be too much.
  design.parts[4].figures.head = 5.9
  expect find_levels(design) is not none
}

test "leveling changes nothing but the levels after the tanks" (farm: Farm) {
  design = farm.design()
  var mended = find_levels(design) else panic("a farm can be leveled")
  for at in 1..design.parts.size { mended.parts[at].level = design.parts[at].level }

  expect mended == design
}

test "leveling finds the same levels however the parts were moved, wherever the pumps are" (
  seed: u32,
) {
  design = awkward_farm(seed)
  var moved = copy design
  for at in 1..design.parts.size {
    // A second set of pumps is left where it was put, if even falls work with it there.
    if design.parts[at].model.kind != :pump { moved.parts[at].level = 10 }
  }

  expect find_levels(moved) is some(found) and found == find_levels(design)
}

test "a loop that once ran can be leveled again, wherever its parts have been moved" (
  seed: u32,
  moves: List<WaterLevel>,
) {
  set_time_limit(120s)
  var moved = hand_leveled_farm(seed)
  for at in 1..min(moves.size + 1, moved.parts.size) { moved.parts[at].level = moves[at - 1] }

  var mended = find_levels(moved) else panic("no levels were found")
  for at in 1..moved.parts.size { mended.parts[at].level = moved.parts[at].level }

  expect mended == moved
}

test "pumps that are off lift nothing, so a loop with no others stops" {
  var design = Sample.grow_out.design()
  design.parts[4].is_on = false

  // The cone's inlet is 2 + 5 + 0.1 m above the pumps.
  expect design.profile().pumped_flow == 0 and design.profile().legs[4] == :uphill(710)
  expect find_levels(design) is none
}

test "water falls past pumps that are off, and they don't hold back the others" {
  var design = Sample.grow_out.design()
  design.parts.insert(4, Part(9, :low_lift_pump, 0.1))
  design.parts[4].figures.flow = 50
  expect design.profile().pumped_flow < 510
  design.parts[4].is_on = false

  // It's 20 cm under the moving beds and 20 cm over the next pumps, and friction takes 16.
  expect design.profile().pumped_flow == 1773
  expect design.profile().legs[3..5] == [:falls(4), :falls(4)]
  design.parts[4].level = 0
  expect design.profile().legs[4] == :backs_up(6)
}

test "pumps that are off are leveled like any part that needs no head" (seed: u32) {
  design = switched_farm(seed)
  var passive = copy design
  for at in design.positions_of(:pump).filter(it => not design.parts[it].is_on) {
    passive.parts[at] = Part(design.parts[at].id, :water_exchange, design.parts[at].level)
  }

  expect design.profile() == passive.profile()
  expect levels(find_levels(design)) == levels(find_levels(passive))
  expect levels(fitted(design)) == levels(fitted(passive))
}

test "a new pump's flow isn't given away by rounding the falls" {
  var design = Sample.broodstock.design()
  design.pipework.bore = 200
  design = find_levels(design) else panic("the raceways can be leveled")
  set_units(edit design, 3, 3)
  expect design.profile().pumped_flow == 1939

  // Falls of 50 cm would leave 178.2 m³/h, and 47 cm would back up. At 48 cm the pumps could lift
  // 3.80 m at 880 × √(1 − 3.8 / 4) = 196.8 m³/h, but friction passes its 45 cm of that after 193.9.
  set_units(edit design, 3, 4)
  expect design.profile().legs
    == [:falls(3), :falls(3), :falls(3), :pumped(380), :falls(3), :falls(3)]
  expect design.profile().pumped_flow == 1939
}

test "a sixth pump gives no less flow than five did" {
  var design = Sample.broodstock.design()
  design.pipework.bore = 150
  design = find_levels(design) else panic("the raceways can be leveled")
  for units in 3..=5 { set_units(edit design, 3, units) }

  expect design.profile().pumped_flow == 1149
  set_units(edit design, 3, 6)
  expect design.profile().circulates() and design.profile().pumped_flow >= 1149
}

test "another pump never lowers the flow, and only stops a loop that's out of height" (seed: u32) {
  set_time_limit(120s)
  var design = each(awkward_farm(seed), hand_leveled_farm(seed))
  for _ in 0..6 {
    for at in design.positions_of(:pump) {
      before = design.profile().pumped_flow
      set_units(edit design, at, design.parts[at].units + 1)
      if not design.profile().circulates() {
        for centimeters in -1000..=1000 {
          design.parts[at].level = level_at(centimeters) else panic("that's the range of a level")
          expect not design.profile().circulates()
        }

        return
      }

      expect design.profile().pumped_flow >= before
    }
  }
}

// Whether any levels leave room for this flow. It keeps each part as high as the water can reach,
// in floating point, and sees if that gets back to the tanks.
fn could_carry(design: Design, flow: Int) -> Bool {
  friction = design.pipework.friction(flow)
  var highest = F64(design.parts[0].level.units)
  for at, part in design.parts {
    if part.is_pumping() {
      share = F64(flow) / F64(part.units * part.figures.flow.units)
      if share > 1.0 { return false }
      highest += (F64(part.figures.head.units) * (1.0 - share * share)).floor()
    }

    next = design.parts[(at + 1) % design.parts.size]
    inlet = if next.model.kind == :pump { 0 } else { next.figures.head.units }
    highest = min(highest - F64(friction + inlet), 1000.0)
    if highest < -1000.0 { return false }
  }

  highest >= F64(design.parts[0].level.units)
}

type Edit = add(Model) | swap(at: u8, Model) | count(at: u8, Units) | set_levels

test "any edit that moves the levels gives 95% of the most flow" (seed: u32, edits: List<Edit>) {
  set_time_limit(120s)
  var design = each(hand_leveled_farm(seed), switched_farm(seed), Sample.broodstock.design())
  for change in edits + [Edit.set_levels] {
    before = copy design.parts
    match change {
      :add(model) => if model.kind != :tanks { _ = add_part(edit design, model) }
      :swap(at, model) => if before[at % before.size].model.kind == model.kind {
        swap_model(edit design, at % before.size, model)
      }
      :count(at, units) => set_units(edit design, at % before.size, units)
      :set_levels => design = find_levels_no_worse(design) else design
    }

    expect design.parts[0].level == before[0].level
    if design.parts.any(now => before.any(was => was.id == now.id and was.level != now.level)) {
      flow = design.profile().pumped_flow
      expect design.profile().circulates() and not could_carry(design, flow * 100 / 95 + 1)
    }
  }
}
