// The water is never made to look better than the entered figures allow. These are about the water
// that comes out of one stage, whatever went in. A day's load is in nanograms, a day's flow is in
// liters, and the units are spelled out here so that a slip in the rules' own isn't shared.
import ./design { Design, taken_by }
import ./treatment { Concentration, Reading, ceiling }
import ./water { Load, Substance, filter_follows_ammonia, settled, steps_for }

// How much more of a substance the water has in a stage than it had on the way in.
spec fn gained_in(
  design: Design,
  load: Load,
  at: Size,
  substance: Substance,
  before: Concentration,
) -> Int {
  require at < design.parts.size

  steps_for(design, load, substance)[at].pass(before).inside - before
}

// Whether this change to each liter adds up to a day's load, rounded up to a nanogram a liter.
spec fn adds_up(change: Int, load: Load, grams_per_kilogram: Int) -> Bool {
  (liters, daily) = (load.flow * 100 * 24, load.feed * grams_per_kilogram * 1_000_000)
  daily <= change * liters < daily + liters
}

// All that the fish use and make in a day is in the water, unless that's run out or at the ceiling.
pub proof fn fish_count_in_full(design: Design, load: Load, before: Concentration) {
  spec used = -gained_in(design, load, 0, :oxygen, before)
  claim used == before or adds_up(used, load, design.biology.oxygen)

  spec ammonia = gained_in(design, load, 0, :ammonia, before)
  claim before + ammonia == ceiling or adds_up(ammonia, load, design.biology.ammonia)

  spec solids = gained_in(design, load, 0, :solids, before)
  claim before + solids == ceiling or adds_up(solids, load, design.biology.solids)
}

// No part but a drain takes out a waste that it isn't for, or more than its share and its rating.
pub proof fn wastes_stay_within_ratings(
  design: Design,
  load: Load,
  at: Size,
  waste: Substance,
  before: Concentration,
) {
  require at < design.parts.size and design.parts[at].model.kind != :exchange and waste != :oxygen

  spec part = design.parts[at]
  spec removed = -gained_in(design, load, at, waste, before)
  claim removed <= 0 or (part.model.kind, waste) is (:screen, :solids) | (:biofilter, :ammonia)
  claim removed * 100 <= before * part.figures.efficiency
  claim removed * (taken_by(part, load.flow) * 100 * 24)
    <= part.units * part.figures.rating.units * 10_000_000_000
}

// Oxygen equipment adds no more than its rating, and screens and pumps add none.
pub proof fn oxygen_stays_within_ratings(
  design: Design,
  load: Load,
  at: Size,
  before: Concentration,
) {
  require at < design.parts.size

  spec part = design.parts[at]
  spec added = gained_in(design, load, at, :oxygen, before)
  claim part.model.kind is not :screen | :pump or added == 0
  claim part.model.kind != :oxygen
    or added * (taken_by(part, load.flow) * 100 * 24)
      <= part.units * part.figures.rating.units * 10_000_000_000
}

// The ammonia that a filter takes out all becomes nitrate, and its oxygen is paid for in full.
pub proof fn bacteria_count_in_full(design: Design, load: Load, at: Size, before: Concentration) {
  require at < design.parts.size and design.parts[at].model.kind == :biofilter
  require design.parts[at].is_on

  claim if settled(design, load, :ammonia) is some(ammonia) {
    removed = ammonia[at].before - ammonia[at].inside
    nitrate = gained_in(design, load, at, :nitrate, before)
    oxygen = gained_in(design, load, at, :oxygen, before)

    // These two are in hundredths, and the first is rounded up to a nanogram a liter.
    aired =
      (design.biology.saturation.units * 100_000 - before) * design.parts[at].figures.aeration + 99
    breathed = removed * design.biology.bacteria_oxygen.units
    (nitrate == removed or before + nitrate == ceiling)
      and (oxygen * 100 <= aired - breathed or before + oxygen == 0)
  }

  if settled(design, load, :ammonia) is some(found) {
    filter_follows_ammonia(design, load, at, found[at].before - found[at].inside)
  }
}

// A stage that's off changes nothing in the water that passes it, and none goes through it.
pub proof fn off_changes_nothing(
  design: Design,
  load: Load,
  at: Size,
  substance: Substance,
  before: Concentration,
) {
  require at < design.parts.size and not design.parts[at].is_on

  spec step = steps_for(design, load, substance)[at]
  claim step.through == 0 and step.pass(before) == Reading { before, inside: before, after: before }

  // So the settled water that leaves it is just what left the stage before.
  claim if settled(design, load, substance) is some(readings) {
    at > 0 and readings[at].after == readings[at - 1].after
  }
}
