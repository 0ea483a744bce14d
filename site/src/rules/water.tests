import ./farms { Farm, switched_farm }
import ./samples { Sample }

// With 100 m³/h, each 2.4 kg a day is 1 mg/L. So 48 kg of feed adds 0.7 mg/L of ammonia and 5 of
// solids on each pass, and uses 7 of oxygen.
const load = Load { flow: 1000, feed: 48_000 }

fn tank_with(others: [Part]) -> Design {
  var parts: List<Part> = [Part(0, :round_tank, 0)]
  parts.extend(others)
  Design { ..Sample.grow_out.design(), parts }
}

fn leaving(design: Design, substance: Substance) -> Text {
  readings = settled(design, load, substance) else return "unsettled"
  readings.map(reading => (F64(reading.after) / 1e6).to_fixed(3)).join(" ")
}

test "each filter removes only its own kind of waste" {
  screened = tank_with([Part(1, :drum_screen, 0)])
  expect leaving(screened, :solids) == "10.000 5.000"
  expect leaving(screened, :ammonia) == "unsettled"

  filtered = tank_with([Part(1, :fixed_bed, 0, units: 2)])
  expect leaving(filtered, :ammonia) == "1.000 0.300"
  expect leaving(filtered, each(Substance.solids, Substance.nitrate, Substance.oxygen))
    == "unsettled"
}

test "a filter rated for 1.2 kg a day can't keep up with 1.68" {
  expect leaving(tank_with([Part(1, :fixed_bed, 0)]), :ammonia) == "unsettled"
}

test "the oxygen equipment has to feed the bacteria as well as the fish" {
  // The bacteria use 0.7 × 4.57 = 3.199. To put back 10.199, the box would need a gap of 18.5.
  filter = Part(1, :fixed_bed, 0, units: 2)
  expect leaving(tank_with([filter, Part(2, :oxygen_box, 0)]), :oxygen) == "unsettled"

  // Cones close 90% of the gap to 26, so that gap is 10.199 / 0.9 = 11.332.
  cones = Part(2, :oxygen_cone, 0, units: 2)
  expect leaving(tank_with([filter, cones]), :oxygen) == "17.867 14.668 24.867"
}

test "air alone never passes saturation" {
  var basin = Part(1, :air_basin, 0)
  basin.figures.efficiency = 100
  expect leaving(tank_with([basin]), :oxygen) == "2.100 9.100"
}

test "oxygen has run out if the fish use exactly all of it" {
  var design = tank_with([Part(1, :air_basin, 0)])
  design.parts[1].figures.efficiency = 100
  design.biology.saturation = 7.1
  expect leaving(design, :oxygen) == "0.100 7.100"
  design.biology.saturation = 7
  expect leaving(design, :oxygen) == "unsettled"
}

test "nitrate settles where the drain carries off a day's worth" {
  // That's 1,680 g in 36 m³.
  design = tank_with([Part(1, :fixed_bed, 0, units: 2), Part(2, :water_exchange, 0)])
  (nitrate, ammonia) = (leaving(design, :nitrate), leaving(design, :ammonia))
  expect nitrate == "45.673 46.369 45.673" and ammonia == "0.994 0.298 0.294"
}

test "all the nitrogen that the fish give off leaves by the drain" (farm: Farm) {
  design = farm.design()
  own_load = Load {
    flow: design.profile().pumped_flow,
    feed: design.stock.feed_for(design.stock.fish),
  }

  ammonia = settled(design, own_load, :ammonia) else panic("a drain always catches up")
  nitrate = settled(design, own_load, :nitrate) else panic("a drain always catches up")
  at = design.parts.find_where(part => part.model == :water_exchange) else panic("no drain")

  drained_grams = F64(ammonia[at].before + nitrate[at].before) / 1e6 * F64(farm.exchange.units * 36)
  excreted_grams = F64(own_load.feed) * 0.035
  expect (drained_grams - excreted_grams).abs() < 0.1
}

test "the water settles as it would if the stages that are off weren't there" (seed: u32) {
  design = switched_farm(seed)
  without = Design { ..design, parts: design.parts.filter(part => part.is_on) }
  for substance in Substance.all {
    var found = settled(design, load, substance)
    if edit found is some(readings) {
      for at in reverse 0..design.parts.size {
        if not design.parts[at].is_on { _ = readings.remove(at) }
      }
    }

    expect found == settled(without, load, substance)
  }
}
