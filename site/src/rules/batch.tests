import ./capacity { verdict }
import ./design { FeedRow }
import ./farms { Farm }
import ./samples { Sample }

const to_eight = Plan { harvest_weight: 8, conversion: 1.5 }

fn hall(fish: FishCount, plan: Plan) -> Design {
  Design { ..Sample.grow_out.design(), stock: Stock { fish, weight: 5, feed_rate: 1 }, plan }
}

fn failing_days(found: Forecast) -> List<Int> {
  found.days_where((_, day) => not day.is_safe).map(day => Int(day))
}

fn days_from(first: Int, last: Int) -> List<Int> {
  List.filled_by(last - first + 1, at => first + at)
}

test "1,200 fish outgrow the hall on day 5, and 771 never do" {
  found = forecast(hall(1200, to_eight))
  expect found.feed_cap == 61_758 and found.first_failing_day() == 5
  expect found.harvest_day() == 71 and found.feed_eaten() == 5_425_752
  expect found.harvest() == Stock { fish: 1200, weight: 8, feed_rate: 1 }
  expect found.largest_batch == 771
  expect forecast(hall(771, to_eight)).first_failing_day() is none
  expect failing_days(forecast(hall(772, to_eight))) == [71]
}

test "days are safe again once the feed rate drops" {
  feed_table: List<FeedRow> = [FeedRow { from: 7, rate: 0.6 }, FeedRow { from: 4, rate: 2 }]
  found = forecast(hall(1000, Plan { ..to_eight, feed_table }))
  expect found.harvest_day() == 84 and failing_days(found) == days_from(32, 50)
  expect found.largest_batch == 885
}

test "losses come every 30 days, and leave room for a larger batch" {
  found = forecast(hall(1000, Plan { ..to_eight, losses: 2 }))
  expect [29, 30, 59, 60].map(day => Int(found.days[day].stock.fish)) == [1000, 980, 980, 961]
  expect found.first_failing_day() == 35 and found.harvest().fish == 961
  expect found.feed_eaten() == 4_448_041 and found.largest_batch == 802
}

test "fish that are fed little run out of room first" {
  var design = hall(1000, Plan { ..to_eight, harvest_weight: 12 })
  design.stock.feed_rate = 0.4
  found = forecast(design)
  expect found.harvest_day() == 329 and found.first_failing_day() == 245
  expect found.days[245].stock.weight == 9.602 and found.largest_batch == 800
}

test "harvest day is judged too" {
  var design = Sample.nursery.design()
  design.stock = Stock { fish: 4000, weight: 0.003, feed_rate: 5 }
  design.plan = Plan {
    harvest_weight: 0.1,
    conversion: 1,
    feed_table: [FeedRow { from: 0.02, rate: 3 }, FeedRow { from: 0.05, rate: 2 }],
  }

  found = forecast(design)
  expect found.harvest_day() == 106 and failing_days(found) == [106]
  expect found.largest_batch == 3997
}

test "the largest batch stops at a million" {
  var design = hall(1, Plan { harvest_weight: 0.002 })
  design.stock.weight = 0.001
  expect forecast(design).largest_batch == 1_000_000
}

// The day, the fish taken and their grams.
fn thinnings(found: Forecast) -> List<(Int, Int, Int)> {
  days_from(0, found.harvest_day())
    .map(day => (day, found.days[day].thinned, Int(found.days[day].stock.weight.units)))
    .filter(((_, taken, _)) => taken > 0)
}

test "thinning takes the fewest fish that last until the next one" {
  found = forecast(hall(1200, Plan { ..to_eight, losses: 2, thinning: 30 }))
  expect thinnings(found) == [(0, 182, 5000), (30, 164, 6103), (60, 47, 7450)]
  expect found.first_failing_day() is none and found.days.sum(day => day.lost) == 36
  expect found.harvest().fish == 771 and found.feed_eaten() == 4_021_993
  expect found.largest_batch == 802
}

test "a thinning that would fall on harvest day is left to the one before" {
  expect thinnings(forecast(hall(1200, Plan { ..to_eight, thinning: 71 }))) == [(0, 429, 5000)]
  daily = forecast(hall(1200, Plan { ..to_eight, thinning: 1 }))
  expect daily.days[70].stock.fish == 771 and daily.first_failing_day() is none
}

test "no fish are thinned from a loop whose water doesn't go round" {
  var design = hall(1200, Plan { ..to_eight, thinning: 30 })
  design.parts[4].level = 1
  found = forecast(design)
  expect failing_days(found) == days_from(0, 71) and thinnings(found).is_empty()
  expect found.largest_batch is none
}

test "a thinning takes none if not even one could stay, and a later one still takes some" {
  // From 6 kg to 7 kg, one fish eats more than the 500 g or so that these limits allow.
  feed_table: List<FeedRow> = [FeedRow { from: 6, rate: 10 }, FeedRow { from: 7, rate: 1 }]
  var design = hall(1200, Plan { ..to_eight, thinning: 32, feed_table })
  design.limits.ammonia = 0.01
  design.biology.ammonia = 50
  found = forecast(design)
  cap = found.feed_cap else panic("ammonia caps feeding")
  expect 400 < cap < 600
  expect thinnings(found).map(it => it.0) == [32] and failing_days(found) == days_from(0, 31)
  expect found.harvest().fish == cap / 80 and found.largest_batch is none
}

test "every sample has a plan of a few months to a year" {
  expect 30 < forecast(each(Sample.all).design()).harvest_day() <= 365
}

test "extreme figures still get a forecast, or a reason" (farm: Farm, stock: Stock, plan: Plan) {
  design = Design { ..farm.design(), stock, plan }
  found = forecast(design) catch _ { return }
  for day in [found.days[0], found.days[found.harvest_day()]] {
    expect day.is_safe == (verdict(design.with_stock(day.stock)) == :sound)
  }
}
