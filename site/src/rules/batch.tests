import ./design { FeedRow }
import ./samples { Sample }

const to_eight = Plan { harvest_weight: 8, conversion: 1.5 }

fn hall(fish: FishCount, plan: Plan) -> Design {
  Design { ..Sample.grow_out.design(), stock: Stock { fish, weight: 5, feed_rate: 1 }, plan }
}

fn failing_days(found: Forecast) -> List<Int> {
  days_from(0, found.harvest_day()).filter(day => not found.days[day].is_safe)
}

fn days_from(first: Int, last: Int) -> List<Int> {
  List.filled_by(last - first + 1, at => first + at)
}

test "1,200 fish outgrow the hall on day 5, and 771 never do" {
  found = forecast(hall(1200, to_eight))
  expect found.feed_cap == 61_758 and found.first_failing_day() == 5
  expect found.harvest_day() == 71 and found.feed_eaten() == 5_425_752
  expect found.harvest() == Stock { fish: 1200, weight: 8, feed_rate: 1 }
  expect found.largest_batch == 771
  expect forecast(hall(771, to_eight)).first_failing_day() is none
  expect failing_days(forecast(hall(772, to_eight))) == [71]
}

test "days are safe again once the feed rate drops" {
  feed_table: List<FeedRow> = [FeedRow { from: 7, rate: 0.6 }, FeedRow { from: 4, rate: 2 }]
  found = forecast(hall(1000, Plan { ..to_eight, feed_table }))
  expect found.harvest_day() == 84 and failing_days(found) == days_from(32, 50)
  expect found.largest_batch == 885
}

test "losses come every 30 days, and leave room for a larger batch" {
  found = forecast(hall(1000, Plan { ..to_eight, losses: 2 }))
  expect [29, 30, 59, 60].map(day => Int(found.days[day].stock.fish)) == [1000, 980, 980, 961]
  expect found.first_failing_day() == 35 and found.harvest().fish == 961
  expect found.feed_eaten() == 4_448_041 and found.largest_batch == 802
}

test "fish that are fed little run out of room first" {
  var design = hall(1000, Plan { ..to_eight, harvest_weight: 12 })
  design.stock.feed_rate = 0.4
  found = forecast(design)
  expect found.harvest_day() == 329 and found.first_failing_day() == 245
  expect found.days[245].stock.weight == 9.602 and found.largest_batch == 800
}

test "harvest day is judged too" {
  var design = Sample.nursery.design()
  design.stock = Stock { fish: 4000, weight: 0.003, feed_rate: 5 }
  design.plan = Plan {
    harvest_weight: 0.1,
    conversion: 1,
    feed_table: [FeedRow { from: 0.02, rate: 3 }, FeedRow { from: 0.05, rate: 2 }],
  }

  found = forecast(design)
  expect found.harvest_day() == 106 and failing_days(found) == [106]
  expect found.largest_batch == 3997
}

test "the largest batch stops at a million" {
  var design = hall(1, Plan { harvest_weight: 0.002 })
  design.stock.weight = 0.001
  expect forecast(design).largest_batch == 1_000_000
}
