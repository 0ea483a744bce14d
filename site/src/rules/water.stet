// Follows oxygen and waste round a design's loop.
import ./design { Biology, Design, Feed, Grams, intake_of }
import ./hydraulics { Flow }
import ./junctions { is_plumbed }
import ./parts { Hundredths, Kind, Part, Tenths }
import ./settling {
  all_add_no_more, can_run_out, has_steady_state, keeps_rising, stays_empty, resting,
  runs_out_at_rest, settle, settles_in_order, settles_under,
}
import ./treatment {
  Concentration, Effect, Reading, Step, adds_no_more, ceiling, is_bounded, pass_narrows,
  per_milligram,
}

part proofs/water

pub table Substance | title: Str {
  oxygen            | "Oxygen"
  ammonia           | "Ammonia"
  solids            | "Solids"
  nitrate           | "Nitrate"
}

// How hard the loop is working.
pub data Load { flow: Flow, feed: Feed } where flow >= 1

// A tenth of a m³/h is 2,400 liters a day.
const daily_liters = 2400

// What this many milligrams a day add to a flow. Rounding goes against the fish, here and below.
fn added_by(milligrams: Int, flow: Flow) -> Concentration {
  min((milligrams * (per_milligram / 100)).ceil_div(flow * (daily_liters / 100)), ceiling)
}

// The most that a part's daily rating lets it change the water that goes through it.
fn rated_change(part: Part, through: Flow) -> Concentration {
  milligrams = part.units * part.figures.rating.units * 10_000
  min(milligrams * per_milligram / (through * daily_liters), ceiling)
}

pub fn from_tenths(milligrams: Tenths) -> Int { milligrams.units * (per_milligram / 10) }

pub fn from_hundredths(milligrams: Hundredths) -> Int { milligrams.units * (per_milligram / 100) }

// `nitrified` is the ammonia that a bacterial filter removes, which uses oxygen and makes nitrate.
fn step_of(
  part: Part,
  substance: Substance,
  biology: Biology,
  load: Load,
  nitrified: Concentration,
) -> Step {
  through = intake_of(part).share_of(load.flow)
  if not part.is_on { return Step { effect: Effect {}, through, flow: load.flow } }
  saturation = from_tenths(biology.saturation)
  cleaning = Effect { pull: part.figures.efficiency, most: rated_change(part, through) }

  effect = match (part.model.kind, substance) {
    (:tanks, :oxygen) => Effect { change: -added_by(load.feed * biology.oxygen, through) }
    (:tanks, :ammonia) => Effect { change: added_by(load.feed * biology.ammonia, through) }
    (:tanks, :solids) => Effect { change: added_by(load.feed * biology.solids, through) }
    (:screen, :solids) | (:biofilter, :ammonia) => cleaning
    (:biofilter, :nitrate) => Effect { change: nitrified }
    (:biofilter, :oxygen) => {
      breathed = min((nitrified * biology.bacteria_oxygen.units).ceil_div(100), ceiling)
      Effect { pull: part.figures.aeration, target: saturation, change: -breathed }
    }
    (:oxygen, :oxygen) if part.model == :air_basin => Effect { ..cleaning, target: saturation }
    (:oxygen, :oxygen) => Effect { ..cleaning, target: from_tenths(part.figures.oxygen_target) }
    (:exchange, :oxygen) => Effect { pull: 100, target: saturation }
    (:exchange, _) => Effect { pull: 100 }
    else => Effect {}
  }

  Step { effect, through, flow: load.flow }
}

fn ammonia_steps(design: Design, load: Load) -> List<Step> {
  design.parts.map(part => step_of(part, :ammonia, design.biology, load, 0))
}

// The ammonia that each part turns into nitrate. If ammonia never settles, the filters run flat
// out.
fn nitrified_by_each(design: Design, load: Load) -> List<Concentration> {
  claim result.size == design.parts.size

  steps = ammonia_steps(design, load)
  readings = settle(steps) else steps.map(step => step.pass(ceiling))
  List.filled_by(steps.size, at => {
    if design.parts[at].model.kind == :biofilter {
      readings[at].before - readings[at].inside
    } else {
      0
    }
  })
}

pub fn steps_for(design: Design, load: Load, substance: Substance) -> List<Step> {
  claim result.size == design.parts.size

  count = design.parts.size
  nitrified: List<Concentration> = if substance is :oxygen | :nitrate {
    nitrified_by_each(design, load)
  } else {
    List.filled(count, 0)
  }

  List.filled_by(
    count,
    at => step_of(design.parts[at], substance, design.biology, load, nitrified[at]),
  )
}

// What it means for a substance to settle, spelled out without the code that searches for it.
pub spec fn can_settle(design: Design, load: Load, substance: Substance) -> Bool {
  steps = steps_for(design, load, substance)
  has_steady_state(steps) and not (substance == :oxygen and can_run_out(steps))
}

// What the water in one part holds, once it has stopped changing.
pub spec fn held_in(design: Design, load: Load, at: Size, substance: Substance) -> Int {
  require at < design.parts.size

  resting(steps_for(design, load, substance), at).inside
}

// A reading for each part, or none if the waste keeps building up or the oxygen runs out.
pub fn settled(design: Design, load: Load, substance: Substance) -> List<Reading>? {
  claim if result is some(readings) { readings.size == design.parts.size }
  claim result is none or result == settle(steps_for(design, load, substance))
  claim (result is not none) == can_settle(design, load, substance)
  claim if result is some(readings) {
    every at in 0..design.parts.size { readings[at].inside == held_in(design, load, at, substance) }
  }

  // Water that's called settled has some oxygen in it, all the way round.
  claim if substance == :oxygen and result is some(all) {
    every reading in all { reading.inside > 0 }
  }

  proof runs_out_at_rest(steps_for(design, load, substance))
  found = try settle(steps_for(design, load, substance))
  if substance == :oxygen and found.any(reading => reading.inside == 0) { return none }
  found
}

// The water's figures are worked out from the flows in the pipes that the page lists.
pub proof fn water_follows_the_pipes(design: Design, load: Load, substance: Substance) {
  claim every at, step in steps_for(design, load, substance) {
    next = if at + 1 < design.parts.size { at + 1 } else { 0 }
    is_exchange = design.parts[at].model.kind == :exchange
    is_plumbed(design.pipes(load.flow), at, next, is_exchange, step.through, step.flow)
  }
}

// A loop with no way to put oxygen back is never called settled.
pub proof fn oxygen_needs_a_source(design: Design, load: Load) {
  require every part in design.parts {
    not part.is_on
      or (part.model.kind is not :oxygen | :exchange
        and (part.model.kind != :biofilter or part.figures.aeration == 0))
  }

  claim settled(design, load, :oxygen) is none

  stays_empty(steps_for(design, load, :oxygen))
}

spec fn lacks(design: Design, kind: Kind) -> Bool {
  every part in design.parts { part.model.kind != kind or not part.is_on }
}

// Nor is one whose fish make a waste that nothing takes out, however little they make.
pub proof fn waste_needs_a_way_out(design: Design, load: Load) {
  require load.feed > 0 and lacks(design, :exchange)
  claim if design.biology.ammonia > 0 and lacks(design, :biofilter) {
    settled(design, load, :ammonia) is none
  }

  claim if design.biology.solids > 0 and lacks(design, :screen) {
    settled(design, load, :solids) is none
  }

  if design.biology.ammonia > 0 and lacks(design, :biofilter) {
    keeps_rising(steps_for(design, load, :ammonia))
  }

  if design.biology.solids > 0 and lacks(design, :screen) {
    keeps_rising(steps_for(design, load, :solids))
  }
}
