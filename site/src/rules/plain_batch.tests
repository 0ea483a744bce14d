// The README's growth plan again, with each day typed under Stock and given to the verdict. It
// shares no code with the plan's rules, so keep it apart from them.
import random
import ./batch { forecast }
import ./capacity { capacity, verdict }
import ./design { Design, FeedRow, Plan, Stock, max_fish }
import ./farms { awkward_farm, switched_farm }
import ./parts { Hundredths, Tenths, Thousandths }

// A farm that's stocked near its capacity, with a plan of up to a few months.
fn planned_farm(seed: Int, is_switched: Bool = false) -> Design {
  var rng = random.new(seed)
  var design = if is_switched { switched_farm(seed) } else { awkward_farm(seed) }
  grams = rng.between(1, rng.choice([10, 1000, 60_000]) else panic("there are three choices"))
  design.limits.density = rng.between(1, 120)
  design.stock.weight = Thousandths.units(grams)
  design.stock.feed_rate = Hundredths.units(rng.between(100, 400))
  design.stock.fish = rng.between(1, min((capacity(design) else 100) * 3 / 2, max_fish))

  var feed_table = List<FeedRow>()
  for _ in 0..rng.below(9) {
    from = Thousandths.units(rng.between(1, grams * 3))
    rate = Hundredths.units(rng.between(100, 600))
    if feed_table.all(row => row.from != from) { feed_table.push(FeedRow { from, rate }) }
  }

  design.plan = Plan {
    harvest_weight: Thousandths.units(rng.between(grams + 1, grams * 3)),
    conversion: Hundredths.units(rng.between(50, 300)),
    losses: Tenths.units(rng.between(0, 200)),
    thinning: if rng.chance(0.7) { rng.between(1, 45) } else { none },
    feed_table,
  }

  design
}

// One fish, on each day through harvest.
fn one_fish(design: Design) -> List<Stock> {
  (today, plan) = (design.stock, design.plan)
  harvest = plan.harvest_weight else panic("a planned farm has a harvest weight")
  var days = List<Stock>(), milligrams = today.weight.units * 1000
  loop {
    grams = min((milligrams + 999) / 1000, harvest.units)
    var feed_rate = today.feed_rate
    for row in plan.feed_table.sorted_by(it => it.from) {
      if row.from > today.weight and grams >= row.from.units { feed_rate = row.rate }
    }

    days.push(Stock { fish: 1, weight: Thousandths.units(grams), feed_rate })
    if grams == harvest.units { return days }

    // The rate is in ten-thousandths, and the conversion in hundredths.
    (eaten, for_each) = (milligrams * feed_rate.units * 100, 10_000 * plan.conversion.units)
    milligrams += (eaten + for_each - 1) / for_each
  }
}

fn dying(design: Design, fish: Int, day: Int) -> Int {
  if day > 0 and day % 30 == 0 { fish * design.plan.losses.units / 1000 } else { 0 }
}

fn is_sound(design: Design, one: Stock, fish: Int) -> Bool {
  verdict(Design { ..design, stock: Stock { ..one, fish } }) == :sound
}

fn stays_sound(design: Design, fish: Int, first: Int, last: Int) -> Bool {
  days = one_fish(design)
  var left = fish
  for day in first..=last {
    if not is_sound(design, days[day], left) { return false }
    left -= dying(design, left, day + 1)
  }

  true
}

test "each day has the plain model's fish, and the verdict that it would get if typed" (seed: u32) {
  design = planned_farm(seed, is_switched: each(false, true))
  (found, plain) = (forecast(design), one_fish(design))
  expect found.days.size == plain.size

  var fish: Int = design.stock.fish
  for at, day in found.days {
    expect day.lost == dying(design, fish, at)
    fish -= day.lost + day.thinned
    expect day.stock == Stock { ..plain[at], fish }
    expect day.is_safe == is_sound(design, plain[at], fish)
  }
}

test "the largest batch stays sound through harvest, and one more fish doesn't" (seed: u32) {
  design = planned_farm(seed)
  (most, harvest) = (forecast(design).largest_batch else 0, one_fish(design).size - 1)
  expect most == 0 or stays_sound(design, most, 0, harvest)
  expect most == max_fish or not stays_sound(design, most + 1, 0, harvest)
}

test "each thinning takes just enough fish, and none are taken on other days" (seed: u32) {
  design = planned_farm(seed)
  days = forecast(design).days
  harvest = days.size - 1
  var due = List<Int>()
  if design.plan.thinning is some(interval) {
    while due.size * interval < harvest { due.push(due.size * interval) }
  }

  for at, day in days {
    last = (due.first_where(next => next > at) else harvest + 1) - 1
    if due.has(at) and stays_sound(design, 1, at, last) {
      expect stays_sound(design, day.stock.fish, at, last)
      expect day.thinned == 0 or not stays_sound(design, day.stock.fish + 1, at, last)
    } else {
      expect day.thinned == 0
    }
  }
}

test "the planned farms include ones that are thinned, that fail late and that lose fish" {
  found = List.filled_by(40, seed => forecast(planned_farm(seed)))
  expect found.count(it => it.days[1..].any(day => day.thinned > 0)) >= 5
  expect found.count(it => (it.first_failing_day() else 0) > 0) >= 2
  expect found.count(it => it.days.any(day => day.lost > 0)) >= 5
}
