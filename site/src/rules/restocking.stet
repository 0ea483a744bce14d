// Finds the loop's capacity for many stocks at once. The water only depends on how much is fed, so
// one search for the feed cap serves every day of a plan.
import ./design { Design, Feed, Stock, max_feed }
import ./limits { Limit, room_at }
import ./search { last_passing }
import ./water { Load }

// The most feed that meets every limit on the water, which is zero if it doesn't go round.
pub fn most_feed(design: Design) -> Feed {
  profile = design.profile()
  if not profile.circulates() { return 0 }
  last_passing(
    0,
    max_feed,
    grams => Feed.of(grams) is some(feed)
      and Limit.all.all(limit => limit.is_met(design, Load { flow: profile.pumped_flow, feed })),
  )
}

// How many fish of this stock's weight and feed rate the loop holds, given its most feed.
pub fn capacity_for(design: Design, feed_cap: Feed, stock: Stock) -> Int {
  min(room_at(design, stock.weight), stock.fish_fed_by(feed_cap))
}
