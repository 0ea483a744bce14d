// Finds the loop's capacity for many stocks at once. The water only depends on how much is fed, so
// one search for the feed cap serves every day of a plan.
import ./design { Design, Feed, FishCount, Stock, max_feed }
import ./feeding { cap_is_exact, feed_cap }
import ./limits { Limit, is_safe, meets_limits, room_at }
import ./water { Load }

// How many fish of this stock's weight and feed rate the loop holds, given its feed cap.
pub fn capacity_for(design: Design, cap: Feed?, stock: Stock) -> Int {
  min(room_at(design, stock.weight), stock.fish_fed_by(cap else max_feed))
}

// That short cut gives the same answer as typing the stock in, for any number of fish.
pub proof fn agrees_with_typing(design: Design, stock: Stock, fish: FishCount) {
  claim is_safe(design.with_stock(stock), fish)
    == (fish <= capacity_for(design, feed_cap(design), stock))

  typed = design.with_stock(stock)
  prove typed.profile() == design.profile()
  prove meets_limits(typed, fish) == is_safe(typed, fish)
  if design.profile().circulates() {
    load = Load { flow: design.profile().pumped_flow, feed: stock.feed_for(fish) }
    cap_is_exact(design, load, Limit.all)

    // The water depends on how much is fed, and not on which fish eat it.
    prove every limit: Limit { limit.is_met(typed, load) == limit.is_met(design, load) }
  }
}

// So a day fails just if it's over the bound of one of the two growth charts.
pub proof fn fails_over_a_bound(design: Design, stock: Stock) {
  claim is_safe(design.with_stock(stock), stock.fish)
    == (stock.feed_for(stock.fish) <= (feed_cap(design) else max_feed)
      and design.density_of(stock) <= design.limits.density * 1_000_000)

  agrees_with_typing(design, stock, stock.fish)
}
