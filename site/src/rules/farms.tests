// Makes lifelike farms from generated numbers, since a design that's generated whole seldom runs.
import random { Rng }
import ./design { Biology, Design, Limits, Stock, max_parts, station_of }
import ./hydraulics { LossFactor, Pipework }
import ./leveling { find_levels, level_at }
import ./parts { Hundredths, Kind, Model, Part, Tenths }

pub type Few = Int where 1 <= it <= 6

// `order` shuffles the parts.
pub data Pick { units: Few, variety: Few, order: u8 }

pub data Farm {
  tanks: Few,
  screen: Pick,
  filter: Pick,
  second_filter: Pick?,
  oxygen: Pick,
  exchange: Pick,
  pumps: Few,
  fish: u8,
}

pub fn Farm.design(self) -> Design {
  filters: List<Model> = [:moving_bed, :fixed_bed, :trickling_tower]
  var picks: List<(Pick, List<Model>)> = [
    (@screen, [:drum_screen, :bow_screen]),
    (@filter, filters),
    (@oxygen, [:air_basin, :oxygen_box, :oxygen_cone]),
    (@exchange, [:water_exchange]),
  ]
  if @second_filter is some(pick) { picks.push((pick, filters)) }
  picks.sort_by(((pick, _)) => pick.order)

  // Each part is a meter below the one before it, and needs no head, so the water always falls.
  var parts: List<Part> = [Part(0, :round_tank, 0, units: @tanks)]
  for (pick, models) in picks {
    var part = Part(
      u8(parts.size),
      models[pick.variety % models.size],
      parts[parts.size - 1].level - 1,
      units: pick.units,
    )
    part.figures.head = 0
    parts.push(part)
  }

  parts.push(Part(9, :high_lift_pump, -6, units: @pumps))
  Design {
    parts,
    stock: Stock { fish: 1 + Int(@fish) * 8, weight: 5, feed_rate: 1 },
    pipework: Pipework { bore: 400, loss_factor: 3 },
  }
}

// A loop that runs, and is less tidy than a Farm. It has up to three sets of pumps, anywhere. Its
// pipes may be narrow, its falls have little to spare, and its parts may be missing or useless.
pub fn awkward_farm(seed: Int) -> Design {
  var rng = random.new(seed)
  loop {
    if find_levels(draw_design(edit rng)) is some(design) { return design }
  }
}

// An awkward farm that runs with some of its stages switched off.
pub fn switched_farm(seed: Int) -> Design {
  var rng = random.new(seed)
  loop {
    var design = draw_design(edit rng)
    for _ in 0..rng.between(1, 2) {
      design.parts[rng.between(1, design.parts.size - 1)].is_on = false
    }

    if find_levels(design) is some(running) { return running }
  }
}

// An awkward farm whose levels were set by hand, so that it owes nothing to the page's leveling.
// Its falls are uneven, its tanks are at any height, and its pumps may be very weak or very strong.
pub fn hand_leveled_farm(seed: Int) -> Design {
  var rng = random.new(seed)
  loop {
    if draw_levels(edit rng, draw_design(edit rng)) is some(design)
        and design.profile().circulates() {
      return design
    }
  }
}

fn draw_levels(edit rng: Rng, take design: Design) -> Design? {
  design.pipework.bore = rng.between(50, 400)
  steepest = rng.choice([5, 50, 500]) else panic("there are three choices")
  var level = rng.between(-1000, 1000)
  for at in 0..design.parts.size {
    if at > 0 { level -= station_of(design.parts[at]).head }
    design.parts[at].level = try level_at(level)
    if design.parts[at].model.kind == :pump {
      if rng.chance(0.3) {
        design.parts[at].figures.head = Hundredths.units(rng.between(1, 3000))
      }

      level += rng.between(0, design.parts[at].figures.head.units)
    } else {
      level -= rng.between(1, steepest)
    }
  }

  design
}

fn draw_design(edit rng: Rng) -> Design {
  var kinds: List<Kind> = [:pump]
  for kind in [Kind.screen, :biofilter, :oxygen, :exchange] {
    if rng.chance(0.97) { kinds.push(kind) }
  }

  for kind in rng.sample(
    [Kind.pump, :pump, :screen, :biofilter, :oxygen, :exchange],
    rng.below(4),
  ) {
    kinds.push(kind)
  }

  rng.shuffle(edit kinds)
  var parts: List<Part> = [draw_part(edit rng, 0, :tanks)]
  for kind in kinds { parts.push(draw_part(edit rng, u8(parts.size), kind)) }

  Design {
    parts,
    stock: Stock { fish: rng.between(1, 600), weight: 5, feed_rate: 1 },
    pipework: Pipework {
      bore: rng.between(100, 400),
      loss_factor: LossFactor.units(rng.between(10, 60)),
    },
    biology: Biology {
      oxygen: rng.between(200, 500),
      ammonia: rng.between(20, 50),
      solids: rng.between(150, 350),
      bacteria_oxygen: Hundredths.units(rng.between(400, 500)),
      saturation: Tenths.units(rng.between(80, 105)),
    },
    limits: Limits {
      oxygen: Tenths.units(rng.between(40, 90)),
      filter_oxygen: Tenths.units(rng.between(10, 50)),
      ammonia: Hundredths.units(rng.between(20, 200)),
      solids: Hundredths.units(rng.between(300, 3000)),
      nitrate: Hundredths.units(rng.between(2000, 20_000)),
    },
  }
}

fn draw_part(edit rng: Rng, id: u8, kind: Kind) -> Part {
  model = rng.choice(Model.all.filter(it => it.kind == kind)) else panic("each kind has a model")
  var part = Part(id, model, 1.5, units: rng.between(1, 5))
  match rng.below(30) {
    0 => part.figures.efficiency = 0
    1 => part.figures.rating = 0
    2 | 3 => part.figures.efficiency = rng.between(1, 100)
    4 | 5 => part.figures.rating = Hundredths.units(part.figures.rating.units / 10)
    6 | 7 => part.figures.oxygen_target = Tenths.units(rng.between(30, 300))
    else => {}
  }

  part
}
