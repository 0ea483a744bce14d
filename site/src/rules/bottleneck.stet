// Finds which limit and which part stand in the way of more feed.
import ./capacity { load_on }
import ./design { Design, Feed, max_feed, station_of }
import ./feeding { cap_is_exact, feed_allowed, feed_cap }
import ./hydraulics { max_bore, reach }
import ./leveling { mend_for_any_flow, mend_for_former_flow }
import ./limits { Limit }
import ./parts { DailyRating, Hundredths, Kind, Tenths, UnitFlow, Units }
import ./settling { settle }
import ./treatment { ceiling }
import ./water { Load, Substance, steps_for }

// Each number is a part's position in the loop.
pub type Cause =
  | off(at: Size)
  | missing(Kind)
  | flat_out(at: Size)
  | bypassed(at: Size)
  | starved(at: Size)
  | too_slow(at: Size)
  | all_pumps
  | narrow_pipes
  | ineffective(at: Size)

pub fn Cause.part(self) -> Size? {
  match self {
    :missing(_) | :all_pumps | :narrow_pipes => none
    :off(at) | :flat_out(at) | :bypassed(at) | :starved(at) | :too_slow(at) | :ineffective(at) => at
  }
}

// `feed` is the feed cap, and `limit` is the first that a gram more would break.
pub data Bottleneck { feed: Feed, limit: Limit, cause: Cause }

// There's none if the water doesn't go round, or if there's no cap.
pub fn find_bottleneck(design: Design) -> Bottleneck? {
  claim result?.feed == if design.profile().circulates() { feed_cap(design) } else { none }

  // The limit that's named would set the same cap by itself, and no other would set a lower one.
  claim if result is some(found) {
    flow = design.profile().pumped_flow
    feed_allowed(design, flow, [found.limit]) == found.feed and every other: Limit {
      found.feed <= (feed_allowed(design, flow, [other]) else max_feed)
    }
  }

  // If the kind of part that treats the substance has a stage off, the first such is named.
  claim if result is some(found) {
    every at, part in design.parts {
      part.is_on
        or part.model.kind != treated_by(found.limit.substance)
        or (found.cause is :off(first)
          and first <= at
          and design.parts[first].model.kind == part.model.kind)
    }
  }

  claim if result?.cause is some(:off(at)) { not design.parts[at].is_on }

  flow = try load_on(design)?.flow
  feed = try feed_cap(design)
  over = Load { flow, feed: feed + 1 }
  limit = Limit.all.first_where(it => not it.is_met(design, over))
    else panic("a gram over the cap breaks a limit")
  proof cap_is_exact(design, over, [limit])
  prove every other: Limit { feed <= (feed_allowed(design, flow, [other]) else max_feed) } by {
    if feed > 0 { cap_is_exact(design, Load { flow, feed }, [other]) }
  }

  Bottleneck { feed, limit, cause: cause_of(design, over, limit) }
}

pub table treated_by(substance: Substance) -> Kind {
  :oxygen  => :oxygen
  :ammonia => :biofilter
  :solids  => :screen
  :nitrate => :exchange
}

// The first stage that's off, and would treat this substance. In a loop with no oxygen equipment,
// it's the filters' own air that treats oxygen.
pub fn first_off(design: Design, substance: Substance) -> Size? {
  is_on_air = substance == :oxygen and design.parts.all(part => part.model.kind != :oxygen)
  design.parts.find_where(part => {
    aerates = part.model.kind == :biofilter and part.figures.aeration > 0
    not part.is_on and (part.model.kind == treated_by(substance) or (is_on_air and aerates))
  })
}

// Why a limit breaks at this load. A part can look busy when more of it wouldn't help, so each
// suspect is tried before it's blamed.
fn cause_of(design: Design, load: Load, limit: Limit) -> Cause {
  if first_off(design, limit.substance) is some(at) { return :off(at) }

  steps = steps_for(design, load, limit.substance)
  readings = settle(steps) else steps.map(step => step.pass(ceiling))
  kind = treated_by(limit.substance)
  treating = design.positions_of(kind)
  poorest = treating.min_by(at => (steps[at].effect.target, steps[at].effect.pull))
    else return :missing(kind)

  // Parts that do nothing are as good as missing.
  if treating.all(at => steps[at].effect.pull == 0 or steps[at].effect.most == 0) {
    return :ineffective(poorest)
  }

  flat_out = treating.filter(at => steps[at].effect.is_flat_out(readings[at].before))
  bypassed = treating.filter(at => steps[at].through < load.flow)
  var suspects = flat_out.map(at => Cause.flat_out(at)) + bypassed.map(at => Cause.bypassed(at))

  // Otherwise the water may not be reaching those parts often enough.
  suspects.extend([:too_slow(weakest_pump(design)), :all_pumps, :narrow_pipes])
  if suspects.first_where(it => is_borne_out(copy design, it, limit, load.feed)) is some(cause) {
    return cause
  }

  if limit == :filter_oxygen
      and design.switched_on(:biofilter).min_by(at => readings[at].inside) is some(filter) {
    return :starved(filter)
  }

  :ineffective(poorest)
}

// Whether the limit would allow this feed, once the cause had been dealt with.
fn is_borne_out(take design: Design, cause: Cause, limit: Limit, feed: Feed) -> Bool {
  match cause {
    :flat_out(at) | :bypassed(at) | :too_slow(at) => enlarge(edit design, at)
    :all_pumps => for at in design.switched_on(:pump) { enlarge(edit design, at) }
    :narrow_pipes => {
      design.pipework.bore = min(design.pipework.bore * 2, max_bore)
      mend_for_any_flow(edit design)
    }
    :off(_) | :missing(_) | :starved(_) | :ineffective(_) => return false
  }

  profile = design.profile()
  profile.circulates() and limit.is_met(design, Load { flow: profile.pumped_flow, feed })
}

// Tries a stage with one more unit. If it's full, its units grow by that much between them.
fn enlarge(edit design: Design, at: Size) {
  require at < design.parts.size

  before = design.profile()
  var part = copy design.parts[at]
  if Units.of(part.units + 1) is some(units) {
    part.units = units
  } else {
    // A figure that's near the most that can be entered stays as it is.
    (flow, rating) = (part.figures.flow, part.figures.rating)
    part.figures.flow = UnitFlow.of(flow + Tenths.units(flow.units.ceil_div(part.units))) else flow
    part.figures.rating =
      DailyRating.of(rating + Hundredths.units(rating.units.ceil_div(part.units))) else rating
  }

  design.parts[at] = part
  mend_for_former_flow(edit design, before)
}

fn weakest_pump(design: Design) -> Size {
  stations = design.parts.map(station_of)
  design.switched_on(:pump).min_by(at => reach(stations, at, design.pipework) else 0)
    else panic("a loop that runs has a pump that's on")
}
