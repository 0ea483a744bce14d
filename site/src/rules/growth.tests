import json
import ./design { FeedRow }

const hall = Stock { fish: 1200, weight: 5, feed_rate: 1 }
const to_eight = Plan { harvest_weight: 8 }

test "5 kg fish fed 1% reach 8 kg on day 71" {
  days = grow(hall, to_eight)
  expect days[0] == hall and days[4].weight == 5.135 and days[5].weight == 5.169
  expect days.size - 1 == 71 and days[71].weight == 8
}

test "a row at or under today's weight is ignored" {
  ignored = FeedRow { from: each(4, 5), rate: 2 }
  days = grow(hall, Plan { ..to_eight, feed_table: [FeedRow { from: 7, rate: 0.6 }, ignored] })
  expect days[50].feed_rate == 1 and days[51].feed_rate == 0.6 and days.size - 1 == 84
}

test "fry grow by less than a gram a day, through rows in either order" {
  (light, heavy) = (FeedRow { from: 0.02, rate: 3 }, FeedRow { from: 0.05, rate: 2 })
  plan = Plan {
    harvest_weight: 0.1,
    conversion: 1,
    feed_table: each([light, heavy], [heavy, light]),
  }

  days = grow(Stock { fish: 4000, weight: 0.003, feed_rate: 5 }, plan)
  expect days[30].weight == 0.013 and days[60].weight == 0.037 and days[90].weight == 0.074
  expect days.size - 1 == 106
}

test "the rows and the harvest go by the weight rounded up to a gram" {
  // The fish gains a milligram, which counts as a second gram.
  fry = Stock { fish: 1, weight: 0.001, feed_rate: 0.01 }
  plan = Plan { harvest_weight: 0.002, feed_table: [FeedRow { from: 0.002, rate: 7 }] }
  expect grow(fry, plan) == [fry, Stock { fish: 1, weight: 0.002, feed_rate: 7 }]
}

test "a row that's over the harvest weight never applies, though the last day's gain passes it" {
  plan = Plan { harvest_weight: 5.001, feed_table: [FeedRow { from: 5.002, rate: 9 }] }
  expect grow(hall, plan) == [hall, Stock { ..hall, weight: 5.001 }]
}

test "a harvest on day 3,650 has a plan, and one a day later doesn't" {
  slow = Stock { fish: 1, weight: 10, feed_rate: 0.05 }
  expect grow(slow, Plan { harvest_weight: 14.408, conversion: 5 }).size - 1 == 3650
  expect grow(slow, Plan { harvest_weight: 14.409, conversion: 5 }) fails NoPlan.too_slow
}

expect grow(hall, Plan {}) fails NoPlan.no_harvest_weight
expect grow(hall, Plan { harvest_weight: each(4.999, 5) }) fails NoPlan.already_grown
expect grow(Stock { ..hall, feed_rate: 0.01 }, to_eight) fails NoPlan.too_slow

test "a saved table can't have a repeated weight, or a ninth row" {
  (weights, is_read) =
    each(("1 2 3 4 5 6 7 8", true), ("1 2 3 4 5 6 7 8 9", false), ("7 2 7.0", false))
  rows = weights.words().list().map(weight => `{"rate":1,"from":` + weight + "}").join(",")
  expect (json.try_decode<Plan>(`{"feed_table":[` + rows + "]}") is not none) == is_read
}
