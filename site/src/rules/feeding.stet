// Finds how much can be fed. Amounts are in grams a day, and none means that there's no cap.
import ./design { Design, Feed, FishCount, max_feed }
import ./hydraulics { Flow }
import ./limits { Limit, is_safe, less_feed_meets, meets_limits, room_for }
import ./search { last_passing }
import ./water { Load }

// The most feed that meets every limit on the water, which is zero if it doesn't go round.
pub fn feed_cap(design: Design) -> Feed? {
  profile = design.profile()
  if profile.circulates() { feed_allowed(design, profile.pumped_flow, Limit.all) } else { 0 }
}

// The most feed that meets all of these limits at once, which is zero if none does. If even the
// largest stock that can be entered couldn't break them, they set no cap.
pub fn feed_allowed(design: Design, flow: Flow, limits: [Limit]) -> Feed? {
  require flow >= 1
  spec most = result else max_feed
  claim most == 0 or meets_all(design, Load { flow, feed: most }, limits)
  claim if result is some(cap) {
    cap < max_feed and not meets_all(design, Load { flow, feed: cap + 1 }, limits)
  }

  found: Feed = last_passing(
    0,
    max_feed,
    grams => Feed.of(grams) is some(feed) and meets_all(design, Load { flow, feed }, limits),
  )
  if found == max_feed { none } else { found }
}

fn meets_all(design: Design, load: Load, limits: [Limit]) -> Bool {
  claim result == every limit in limits { limit.is_met(design, load) }

  limits.all(limit => limit.is_met(design, load))
}

// Any feed up to the cap meets all of the limits at once, and no more does.
pub proof fn cap_is_exact(design: Design, load: Load, limits: [Limit]) {
  require load.feed > 0

  spec cap = feed_allowed(design, load.flow, limits) else max_feed
  claim (load.feed <= cap) == every limit in limits { limit.is_met(design, load) }

  if load.feed <= cap {
    prove every limit in limits { limit.is_met(design, load) } by {
      less_feed_meets(design, limit, load, Load { ..load, feed: cap })
    }
  } else {
    // If this feed met a limit, then so would a gram over the cap.
    over = Load { ..load, feed: cap + 1 }
    prove every limit in limits {
      not limit.is_met(design, load) or limit.is_met(design, over)
    } by {
      less_feed_meets(design, limit, over, load)
    }
  }
}

// So the feed cap and the capacity agree: a stock is safe just if it fits, and eats within the cap.
pub proof fn cap_sets_capacity(design: Design, fish: FishCount) {
  require design.profile().circulates()
  claim is_safe(design, fish)
    == (fish <= room_for(design)
      and fish <= design.stock.fish_fed_by(feed_cap(design) else max_feed))

  load = Load { flow: design.profile().pumped_flow, feed: design.stock.feed_for(fish) }
  cap_is_exact(design, load, Limit.all)
  prove meets_limits(design, fish) == is_safe(design, fish)
}
