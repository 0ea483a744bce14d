import ./farms { awkward_farm }
import ./samples { Sample }

test "any part can be added to the grow-out hall, and it still runs" {
  var design = Sample.grow_out.design()
  expect add_part(edit design, each(Model.all.filter(model => model.kind != :tanks))) == 6
  expect design.profile().circulates()
}

test "parts go where they're usually fitted, until the loop is full" {
  var design = Sample.grow_out.design()
  for model in [Model.air_basin, Model.fixed_bed, Model.bow_screen] {
    _ = add_part(edit design, model)
  }

  expect design.parts.map(part => part.id) == [0, 8, 1, 2, 3, 7, 4, 6, 5]
  expect add_part(edit design, :oxygen_box) is none and design.parts.size == 9
}

test "changing a count moves nothing unless the loop would stop" (seed: u32, at: u8, units: Units) {
  var design = awkward_farm(seed)
  var counted = copy design
  counted.parts[at % design.parts.size].units = units
  set_units(edit design, at % design.parts.size, units)
  expect design == counted or (design.profile().circulates() and not counted.profile().circulates())

  for index in 1..design.parts.size { design.parts[index].level = counted.parts[index].level }

  expect design == counted
}
