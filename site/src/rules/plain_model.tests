// The README's model again, in floating point and a farmer's units, to check what each part does
// to the water. It shares no code with the rules, so keep it apart from them.
import ./capacity { load_on }
import ./design { Design }
import ./farms { awkward_farm, switched_farm }
import ./parts { Hundredths, Part, Tenths }
import ./samples { Sample }
import ./treatment { Reading }
import ./water { Substance, settled }

// These are in mg/L, which is the same as g/m³.
data Water { oxygen: F64 = 0.0, ammonia: F64 = 0.0, solids: F64 = 0.0, nitrate: F64 = 0.0 }

fn Water.of(amount: fn(Substance) -> F64) -> Water {
  Water {
    oxygen: amount(:oxygen),
    ammonia: amount(:ammonia),
    solids: amount(:solids),
    nitrate: amount(:nitrate),
  }
}

fn Water.amount(self, substance: Substance) -> F64 {
  match substance {
    :oxygen => @oxygen
    :ammonia => @ammonia
    :solids => @solids
    :nitrate => @nitrate
  }
}

fn tenths(figure: Tenths) -> F64 { F64(figure.units) / 10.0 }

fn hundredths(figure: Hundredths) -> F64 { F64(figure.units) / 100.0 }

// The water that comes out of a part, when this many m³ a day go through it.
fn treated(design: Design, part: Part, daily: F64, take water: Water) -> Water {
  (stock, biology, figures) = (design.stock, design.biology, part.figures)
  kilograms = F64(stock.weight.units) / 1000.0
  feed = F64(stock.fish) * kilograms * hundredths(stock.feed_rate) / 100.0
  share = F64(figures.efficiency) / 100.0
  most = F64(part.units) * hundredths(figures.rating) * 1000.0 / daily
  saturation = tenths(biology.saturation)
  match part.model.kind {
    :tanks => {
      water.oxygen -= feed * F64(biology.oxygen) / daily
      water.ammonia += feed * F64(biology.ammonia) / daily
      water.solids += feed * F64(biology.solids) / daily
    }
    :screen => water.solids -= min(water.solids * share, most)
    :biofilter => {
      converted = min(water.ammonia * share, most)
      water.ammonia -= converted
      water.nitrate += converted
      water.oxygen += (saturation - water.oxygen) * F64(figures.aeration) / 100.0
      water.oxygen -= converted * hundredths(biology.bacteria_oxygen)
    }
    :oxygen => {
      target = if part.model == :air_basin { saturation } else { tenths(figures.oxygen_target) }
      water.oxygen += ((target - water.oxygen) * share).clamp(-most, most)
    }
    :exchange => water = Water { oxygen: saturation }
    :pump => {}
  }

  water
}

// The water in a part, and the water that goes on once its bypass has mixed back in.
fn stage(design: Design, part: Part, before: Water) -> (Water, Water) {
  if not part.is_on { return (before, before) }
  flow = F64(design.profile().pumped_flow) / 10.0
  rated = F64(part.units) * tenths(part.figures.flow)
  through = if part.model.kind is :tanks | :pump { flow } else { min(rated, flow) }
  inside = treated(design, part, through * 24.0, before)
  (
    inside,
    Water.of(it => (inside.amount(it) * through + before.amount(it) * (flow - through)) / flow),
  )
}

// What the rules found for each substance, or none if any doesn't settle.
fn all_readings(design: Design) -> List<List<Reading>>? {
  load = try load_on(design)
  found = Substance.all.filter_map(substance => settled(design, load, substance))
  if found.size == Substance.all.size { found } else { none }
}

fn gap(a: Water, b: Water) -> F64 { Substance.all.sum(it => (a.amount(it) - b.amount(it)).abs()) }

test "each part does to the settled water what the plain model says" (seed: u32) {
  design = each(awkward_farm(seed), switched_farm(seed))
  found = all_readings(design) else return
  for at, part in design.parts {
    (inside, after) = stage(design, part, Water.of(it => F64(found[Int(it)][at].before) / 1e6))

    // The rules round to a nanogram a liter, a few times in each stage.
    expect gap(inside, Water.of(it => F64(found[Int(it)][at].inside) / 1e6)) < 0.00002
    expect gap(after, Water.of(it => F64(found[Int(it)][at].after) / 1e6)) < 0.00002
  }
}

test "each sample settles where new water ends up, lap after lap" {
  design = each(Sample.grow_out, Sample.broodstock, Sample.nursery).design()
  found = all_readings(design) else panic("the samples settle")
  var water = Water { oxygen: tenths(design.biology.saturation) }
  for _ in 0..5000 {
    for part in design.parts { water = stage(design, part, water).1 }
  }

  expect gap(water, Water.of(it => F64(found[Int(it)][0].before) / 1e6)) < 0.001
}
