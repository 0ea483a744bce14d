// How a stock and its water stand to the limits. Every view takes its figures from here, so that no
// two can disagree.
import ./design { Design, Stock }
import ./feeding { feed_allowed }
import ./hydraulics { Flow }
import ./limits { Limit, limit_at, room_at, room_for }
import ./treatment { Reading }
import ./water { Load, Substance }

// Each of the six limits that a stock is checked against.
pub type Check = water(Limit) | density

pub const checks: List<Check> = Limit.all.map(limit => Check.water(limit)) + [Check.density]

pub fn Check.title(self) -> Str {
  match self {
    :water(limit) => limit.title
    :density => "Density"
  }
}

// `load` is the one that the entered stock puts on the loop.
pub fn Check.is_met(self, design: Design, load: Load) -> Bool {
  match self {
    :water(limit) => limit.is_met(design, load)
    :density => not density_standing(design, design.stock).is_outside
  }
}

// How many fish this limit alone would allow, or none if no amount of feed would break it.
pub fn Check.fish_allowed(self, design: Design, flow: Flow) -> Int? {
  require flow >= 1

  match self {
    :water(limit) => design.stock.fish_fed_by(try feed_allowed(design, flow, [limit]))
    :density => room_for(design)
  }
}

pub fn broken_checks(design: Design, load: Load) -> List<Check> {
  checks.filter(check => not check.is_met(design, load))
}

// A figure, and the bound that it's held to if it has one. Both are in millionths of their unit.
pub data Standing { amount: Int, bound: Int? = none, is_outside: Bool = false }

pub fn density_standing(design: Design, stock: Stock) -> Standing {
  claim result.is_outside == (stock.fish > room_at(design, stock.weight))

  (amount, bound) = (design.density_of(stock), design.limits.density * 1_000_000)
  Standing { amount, bound, is_outside: amount > bound }
}

// One substance at one stage. Any limit is on the water at the stage's own outlet, so it's only on
// the water that leaves if no bypass has changed that.
pub data StageWater { outlet: Standing, leaving: Standing }

pub fn stage_water(
  design: Design,
  substance: Substance,
  readings: [Reading],
  at: Size,
) -> StageWater {
  require at < design.parts.size and at < readings.size

  (reading, limit) = (readings[at], limit_at(design, at, substance))
  outlet = Standing {
    amount: reading.inside,
    bound: limit?.bound(design),
    is_outside: limit is some(held_to) and not held_to.allows(design, reading),
  }

  leaving = if reading.after == reading.inside {
    outlet
  } else {
    Standing { amount: reading.after }
  }

  StageWater { outlet, leaving }
}

// The figure that a limit is judged by, or none if it applies to no stage. Only the limit on filter
// oxygen can apply to several, and there the lowest is the worst.
pub fn worst_standing(design: Design, limit: Limit, readings: [Reading]) -> Standing? {
  require readings.size == design.parts.size

  var watched = List<Standing>()
  for at in 0..readings.size {
    if limit.applies_at(design, at) {
      watched.push(stage_water(design, limit.substance, readings, at).outlet)
    }
  }

  watched.min_by(standing => standing.amount)
}
