// Holds the water and the stock to the limits that were entered.
import ./design { Design, FishCount, Weight }
import ./treatment { Reading }
import ./water {
  Load, Substance, can_settle, from_hundredths, from_tenths, held_in, is_lighter,
  less_feed_is_no_worse, settled,
}

// The limits on the water, which all depend on how much is fed. Density is the only other.
pub table Limit | substance: Substance | title: Str {
  oxygen        | :oxygen              | "Tank oxygen"
  filter_oxygen | :oxygen              | "Filter oxygen"
  ammonia       | :ammonia             | "Ammonia"
  solids        | :solids              | "Solids"
  nitrate       | :nitrate             | "Nitrate"
}

pub fn Limit.bound(self, design: Design) -> Int {
  match self {
    :oxygen => from_tenths(design.limits.oxygen)
    :filter_oxygen => from_tenths(design.limits.filter_oxygen)
    :ammonia => from_hundredths(design.limits.ammonia)
    :solids => from_hundredths(design.limits.solids)
    :nitrate => from_hundredths(design.limits.nitrate)
  }
}

// Whether the limit is on the water in this stage. The tanks are well mixed, so the fish live in
// the same water that leaves them.
pub fn Limit.applies_at(self, design: Design, at: Size) -> Bool {
  require at < design.parts.size

  part = design.parts[at]
  if self == :filter_oxygen { part.model.kind == :biofilter and part.is_on } else { at == 0 }
}

// The limit on a substance in this stage, if there is one.
pub fn limit_at(design: Design, at: Size, substance: Substance) -> Limit? {
  require at < design.parts.size

  Limit.all.first_where(limit => limit.substance == substance and limit.applies_at(design, at))
}

// With every filter off, their limit isn't broken even if the oxygen runs out.
pub fn Limit.is_waived(self, design: Design) -> Bool {
  self == :filter_oxygen
    and design.parts.any(part => part.model.kind == :biofilter)
    and design.parts.all(part => part.model.kind != :biofilter or not part.is_on)
}

pub fn Limit.allows(self, design: Design, reading: Reading) -> Bool {
  if @substance == :oxygen {
    reading.inside >= @bound(design)
  } else {
    reading.inside <= @bound(design)
  }
}

pub fn Limit.is_met(self, design: Design, load: Load) -> Bool {
  claim result
    == (@is_waived(design)
      or (settled(design, load, @substance) is some(all)
        and every at in 0..all.size { not @applies_at(design, at) or @allows(design, all[at]) }))

  if @is_waived(design) { return true }
  readings = settled(design, load, @substance) else return false
  for at, reading in readings {
    if @applies_at(design, at) and not @allows(design, reading) { return false }
  }

  true
}

// The most fish that the tanks hold at the density limit.
pub fn room_for(design: Design) -> Size { room_at(design, design.stock.weight) }

pub fn room_at(design: Design, weight: Weight) -> Size {
  design.limits.density * design.tank_liters() / weight.units
}

pub fn meets_limits(design: Design, fish: FishCount) -> Bool {
  claim result == is_safe(design, fish)

  profile = design.profile()
  if not profile.circulates() or fish > room_for(design) { return false }
  load = Load { flow: profile.pumped_flow, feed: design.stock.feed_for(fish) }
  Limit.all.all(limit => limit.is_met(design, load))
}

// What it means to meet every entered limit, spelled out without the code above.
pub spec fn is_safe(design: Design, fish: FishCount) -> Bool {
  if not design.profile().circulates() { return false }
  load = Load { flow: design.profile().pumped_flow, feed: design.stock.feed_for(fish) }
  (limits, tanks) = (design.limits, design.parts[0])

  fish * design.stock.weight.units
      <= limits.density * tanks.units * tanks.figures.volume.units * 100
    and (every substance: Substance { can_settle(design, load, substance) })
    and held_in(design, load, 0, :oxygen) >= limits.oxygen.units * 100_000
    and held_in(design, load, 0, :ammonia) <= limits.ammonia.units * 10_000
    and held_in(design, load, 0, :solids) <= limits.solids.units * 10_000
    and held_in(design, load, 0, :nitrate) <= limits.nitrate.units * 10_000
    and every at, part in design.parts {
      part.model.kind != :biofilter
        or not part.is_on
        or held_in(design, load, at, :oxygen) >= limits.filter_oxygen.units * 100_000
    }
}

// Taking fish out never breaks a limit.
pub proof fn fewer_are_safe(design: Design, few: FishCount, many: FishCount) {
  require few <= many and is_safe(design, many)
  claim is_safe(design, few)

  (flow, stock) = (design.profile().pumped_flow, design.stock)
  mul_monotonic(few, many, stock.weight.units)
  light = Load { flow, feed: stock.feed_for(few) }
  heavy = Load { flow, feed: stock.feed_for(many) }

  // Fewer fish eat less, which leaves them more oxygen.
  less_feed_is_no_worse(design, light, heavy, :oxygen)

  // It also makes less of each waste.
  less_feed_is_no_worse(design, light, heavy, :ammonia)
  less_feed_is_no_worse(design, light, heavy, :solids)
  less_feed_is_no_worse(design, light, heavy, :nitrate)
}

// Nor does feeding less break any one limit, even while another is broken.
pub proof fn less_feed_meets(design: Design, limit: Limit, light: Load, heavy: Load) {
  require is_lighter(light, heavy)
  claim if limit.is_met(design, heavy) { limit.is_met(design, light) }

  less_feed_is_no_worse(design, light, heavy, limit.substance)
}
