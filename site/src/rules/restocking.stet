// Finds the loop's capacity for many stocks at once. The water only depends on how much is fed, so
// one search for the feed cap serves every day of a plan.
import ./design { Design, Feed, FishCount, Stock, max_feed }
import ./limits { Limit, is_safe, less_feed_meets, meets_limits, room_at }
import ./search { last_passing }
import ./water { Load }

fn can_take(design: Design, load: Load) -> Bool {
  claim result == every limit: Limit { limit.is_met(design, load) }

  Limit.all.all(limit => limit.is_met(design, load))
}

// The most feed that meets every limit on the water, which is zero if it doesn't go round.
pub fn most_feed(design: Design) -> Feed {
  profile = design.profile()
  if not profile.circulates() { return 0 }
  last_passing(
    0,
    max_feed,
    grams => Feed.of(grams) is some(feed)
      and can_take(design, Load { flow: profile.pumped_flow, feed }),
  )
}

// How many fish of this stock's weight and feed rate the loop holds, given its most feed.
pub fn capacity_for(design: Design, feed_cap: Feed, stock: Stock) -> Int {
  min(room_at(design, stock.weight), stock.fish_fed_by(feed_cap))
}

// That short cut gives the same answer as typing the stock in, for any number of fish.
pub proof fn agrees_with_typing(design: Design, stock: Stock, fish: FishCount) {
  claim is_safe(design.with_stock(stock), fish)
    == (fish <= capacity_for(design, most_feed(design), stock))

  typed = design.with_stock(stock)
  prove typed.profile() == design.profile()
  prove meets_limits(typed, fish) == is_safe(typed, fish)
  if design.profile().circulates() {
    load = Load { flow: design.profile().pumped_flow, feed: stock.feed_for(fish) }
    most_feed_is_exact(design, load)

    // The water depends on how much is fed, and not on which fish eat it.
    prove every limit: Limit { limit.is_met(typed, load) == limit.is_met(design, load) }
  }
}

// So a day fails just if it's over the bound of one of the two growth charts.
pub proof fn fails_over_a_bound(design: Design, stock: Stock) {
  claim is_safe(design.with_stock(stock), stock.fish)
    == (stock.feed_for(stock.fish) <= most_feed(design)
      and design.density_of(stock) <= design.limits.density * 1_000_000)

  agrees_with_typing(design, stock, stock.fish)
}

// Any feed up to the most meets all the limits on the water at once, and no more does.
proof fn most_feed_is_exact(design: Design, load: Load) {
  require design.profile().circulates()
    and load.flow == design.profile().pumped_flow
    and load.feed > 0
  claim (load.feed <= most_feed(design)) == every limit: Limit { limit.is_met(design, load) }

  cap = most_feed(design)
  if load.feed <= cap {
    prove every limit: Limit { limit.is_met(design, load) } by {
      less_feed_meets(design, limit, load, Load { ..load, feed: cap })
    }
  } else {
    // If this feed met a limit, then so would a gram over the cap.
    over = Load { ..load, feed: cap + 1 }
    prove every limit: Limit { not limit.is_met(design, load) or limit.is_met(design, over) } by {
      less_feed_meets(design, limit, over, load)
    }
  }
}
