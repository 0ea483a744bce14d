// Finds how much can be fed, and which part stands in the way of more.
import ./design { Design, Feed, max_feed, station_of }
import ./hydraulics { Flow, reach }
import ./limits { Limit }
import ./parts { Kind }
import ./search { last_passing }
import ./settling { settle }
import ./treatment { ceiling }
import ./water { Load, Substance, steps_for }

// Each number is a part's position in the loop.
pub type Cause =
  | missing(Kind)
  | flat_out(at: Size)
  | bypassed(at: Size)
  | starved(at: Size)
  | too_slow(at: Size)

pub fn Cause.part(self) -> Size? {
  match self {
    :missing(_) => none
    :flat_out(at) | :bypassed(at) | :starved(at) | :too_slow(at) => at
  }
}

pub data Bottleneck { feed: Feed, limit: Limit, cause: Cause }

// The most feed that one limit allows, which is zero if it allows none.
pub fn feed_cap(design: Design, flow: Flow, limit: Limit) -> Feed {
  require flow >= 1
  claim result == 0 or limit.is_met(design, Load { flow, feed: result })
  claim result == max_feed or not limit.is_met(design, Load { flow, feed: result + 1 })

  last_passing(
    0,
    max_feed,
    grams => Feed.of(grams) is some(feed) and limit.is_met(design, Load { flow, feed }),
  )
}

pub fn bottleneck(design: Design, flow: Flow) -> Bottleneck {
  require flow >= 1
  claim result.feed == feed_cap(design, flow, result.limit)
  claim every other: Limit { result.feed <= feed_cap(design, flow, other) }

  limit = Limit.all.min_by(it => feed_cap(design, flow, it)) else panic("there are five limits")
  feed = feed_cap(design, flow, limit)
  Bottleneck {
    feed,
    limit,
    cause: cause_of(design, Load { flow, feed: min(feed + 1, max_feed) }, limit),
  }
}

pub table treated_by(substance: Substance) -> Kind {
  :oxygen  => :oxygen
  :ammonia => :biofilter
  :solids  => :screen
  :nitrate => :exchange
}

// Why a limit breaks at this load. If every part that treats the substance has something in hand,
// then the water isn't reaching them often enough, and that's down to the pumps.
fn cause_of(design: Design, load: Load, limit: Limit) -> Cause {
  steps = steps_for(design, load, limit.substance)
  readings = settle(steps) else steps.map(step => step.pass(ceiling))
  if limit == :filter_oxygen
      and positions_of(design, :biofilter).min_by(at => readings[at].inside) is some(filter) {
    return :starved(filter)
  }

  kind = treated_by(limit.substance)
  treating = positions_of(design, kind)
  if treating.is_empty() { return :missing(kind) }
  if treating.first_where(at => steps[at].effect.is_flat_out(readings[at].before)) is some(found) {
    return :flat_out(found)
  }

  if treating.first_where(at => steps[at].through < load.flow) is some(found) {
    return :bypassed(found)
  }

  :too_slow(weakest_pump(design))
}

fn weakest_pump(design: Design) -> Size {
  stations = design.parts.map(station_of)
  positions_of(design, :pump).min_by(at => reach(stations, at, design.pipework) else 0)
    else panic("a loop that runs has a pump")
}

fn positions_of(design: Design, kind: Kind) -> List<Size> {
  var found = List<Size>()
  for at, part in design.parts {
    if part.model.kind == kind { found.push(at) }
  }

  found
}
