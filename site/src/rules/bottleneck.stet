// Finds how much can be fed, and which part stands in the way of more.
import ./design { Design, Feed, FishCount, max_feed, station_of }
import ./editing { enlarge, level_if_stopped }
import ./hydraulics { Flow, max_bore, reach }
import ./limits { Limit, is_safe, less_feed_meets, meets_limits, room_for }
import ./parts { Kind }
import ./search { last_passing }
import ./settling { settle }
import ./treatment { ceiling }
import ./water { Load, Substance, steps_for }

// Each number is a part's position in the loop.
pub type Cause =
  | off(at: Size)
  | missing(Kind)
  | flat_out(at: Size)
  | bypassed(at: Size)
  | starved(at: Size)
  | too_slow(at: Size)
  | all_pumps
  | narrow_pipes
  | ineffective(at: Size)

pub fn Cause.part(self) -> Size? {
  match self {
    :missing(_) | :all_pumps | :narrow_pipes => none
    :off(at) | :flat_out(at) | :bypassed(at) | :starved(at) | :too_slow(at) | :ineffective(at) => at
  }
}

pub data Bottleneck { feed: Feed, limit: Limit, cause: Cause }

// The most feed that one limit allows, which is zero if it allows none.
pub fn feed_cap(design: Design, flow: Flow, limit: Limit) -> Feed {
  require flow >= 1
  claim result == 0 or limit.is_met(design, Load { flow, feed: result })
  claim result == max_feed or not limit.is_met(design, Load { flow, feed: result + 1 })

  last_passing(
    0,
    max_feed,
    grams => Feed.of(grams) is some(feed) and limit.is_met(design, Load { flow, feed }),
  )
}

pub fn bottleneck(design: Design, flow: Flow) -> Bottleneck {
  require flow >= 1
  claim result.feed == feed_cap(design, flow, result.limit)
  claim every other: Limit { result.feed <= feed_cap(design, flow, other) }

  // If the kind of part that treats the substance has a stage off, the first such is named.
  claim every at, part in design.parts {
    part.is_on
      or part.model.kind != treated_by(result.limit.substance)
      or (result.cause is :off(first)
        and first <= at
        and design.parts[first].model.kind == part.model.kind)
  }

  claim if result.cause is :off(at) { not design.parts[at].is_on }

  limit = Limit.all.min_by(it => feed_cap(design, flow, it)) else panic("there are five limits")
  feed = feed_cap(design, flow, limit)
  Bottleneck {
    feed,
    limit,
    cause: cause_of(design, Load { flow, feed: min(feed + 1, max_feed) }, limit),
  }
}

// Any feed up to the cap meets all the limits on the water at once, and no more does.
pub proof fn cap_is_exact(design: Design, load: Load) {
  require load.feed > 0
  claim if bottleneck(design, load.flow) returns found {
    (load.feed <= found.feed) == every limit: Limit { limit.is_met(design, load) }
  }

  prove every limit: Limit {
    limit.is_met(design, load) == (load.feed <= feed_cap(design, load.flow, limit))
  } by {
    cap = feed_cap(design, load.flow, limit)
    if load.feed <= cap {
      less_feed_meets(design, limit, load, Load { ..load, feed: cap })
    } else {
      // If this feed met the limit, then so would a gram over the cap.
      less_feed_meets(design, limit, Load { ..load, feed: cap + 1 }, load)
    }
  }
}

// So the feed cap and the capacity agree: a stock is safe just if it fits, and eats within the cap.
pub proof fn cap_sets_capacity(design: Design, fish: FishCount) {
  require design.profile().circulates()

  spec flow = design.profile().pumped_flow
  claim if bottleneck(design, flow) returns found {
    is_safe(design, fish)
      == (fish <= room_for(design) and fish <= design.stock.fish_fed_by(found.feed))
  }

  cap_is_exact(design, Load { flow, feed: design.stock.feed_for(fish) })
  prove meets_limits(design, fish) == is_safe(design, fish)
}

pub table treated_by(substance: Substance) -> Kind {
  :oxygen  => :oxygen
  :ammonia => :biofilter
  :solids  => :screen
  :nitrate => :exchange
}

// The first stage that's off, and would treat this substance. In a loop with no oxygen equipment,
// it's the filters' own air that treats oxygen.
pub fn first_off(design: Design, substance: Substance) -> Size? {
  is_on_air = substance == :oxygen and design.parts.all(part => part.model.kind != :oxygen)
  design.parts.find_where(part => {
    aerates = part.model.kind == :biofilter and part.figures.aeration > 0
    not part.is_on and (part.model.kind == treated_by(substance) or (is_on_air and aerates))
  })
}

// Why a limit breaks at this load. A part can look busy when more of it wouldn't help, so each
// suspect is tried before it's blamed.
fn cause_of(design: Design, load: Load, limit: Limit) -> Cause {
  if first_off(design, limit.substance) is some(at) { return :off(at) }

  steps = steps_for(design, load, limit.substance)
  readings = settle(steps) else steps.map(step => step.pass(ceiling))
  kind = treated_by(limit.substance)
  treating = design.positions_of(kind)
  poorest = treating.min_by(at => (steps[at].effect.target, steps[at].effect.pull))
    else return :missing(kind)

  // Parts that do nothing are as good as missing.
  if treating.all(at => steps[at].effect.pull == 0 or steps[at].effect.most == 0) {
    return :ineffective(poorest)
  }

  flat_out = treating.filter(at => steps[at].effect.is_flat_out(readings[at].before))
  bypassed = treating.filter(at => steps[at].through < load.flow)
  var suspects = flat_out.map(at => Cause.flat_out(at)) + bypassed.map(at => Cause.bypassed(at))

  // Otherwise the water may not be reaching those parts often enough.
  suspects.extend([:too_slow(weakest_pump(design)), :all_pumps, :narrow_pipes])
  if suspects.first_where(it => is_borne_out(copy design, it, limit, load.feed)) is some(cause) {
    return cause
  }

  if limit == :filter_oxygen
      and design.switched_on(:biofilter).min_by(at => readings[at].inside) is some(filter) {
    return :starved(filter)
  }

  :ineffective(poorest)
}

// Whether the limit would allow this feed, once the cause had been dealt with.
fn is_borne_out(take design: Design, cause: Cause, limit: Limit, feed: Feed) -> Bool {
  match cause {
    :flat_out(at) | :bypassed(at) | :too_slow(at) => enlarge(edit design, at)
    :all_pumps => for at in design.switched_on(:pump) { enlarge(edit design, at) }
    :narrow_pipes => {
      design.pipework.bore = min(design.pipework.bore * 2, max_bore)
      level_if_stopped(edit design)
    }
    :off(_) | :missing(_) | :starved(_) | :ineffective(_) => return false
  }

  profile = design.profile()
  profile.circulates() and limit.is_met(design, Load { flow: profile.pumped_flow, feed })
}

fn weakest_pump(design: Design) -> Size {
  stations = design.parts.map(station_of)
  design.switched_on(:pump).min_by(at => reach(stations, at, design.pipework) else 0)
    else panic("a loop that runs has a pump that's on")
}
