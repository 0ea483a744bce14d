// Grows a fish from today's weight to the harvest weight, a day at a time.
import ./design { FeedRate, Plan, Stock, Weight }
import ./parts { Thousandths }

pub const last_day = 3650

pub type NoPlan = no_harvest_weight | already_grown | too_slow

// The feed rate for fish that have grown to this weight.
fn rate_at(today: Stock, plan: Plan, weight: Weight) -> FeedRate {
  // It's that of the heaviest row that they've grown into, or today's if there's none.
  spec rows = plan.feed_table
  claim if every row in rows { row.from <= today.weight or row.from > weight } {
    result == today.feed_rate
  } else {
    any row in rows {
      today.weight < row.from <= weight
        and result == row.rate
        and every other in rows { other.from <= row.from or other.from > weight }
    }
  }

  reached = plan.feed_table.filter(row => today.weight < row.from <= weight)
  reached.max_by(row => row.from)?.rate else today.feed_rate
}

// What a fish weighs on a day, if it's never harvested. It stops at a weight that none can pass.
spec fn milligrams_on(today: Stock, plan: Plan, day: Size) -> Int {
  claim result >= 1

  if day == 0 { return today.weight.units * 1000 }
  before = milligrams_on(today, plan, day - 1)
  if before > 200_000_000 { return before }
  rate = rate_at(today, plan, Thousandths.units(before.ceil_div(1000)))
  before + (before * rate.units).ceil_div(100 * plan.conversion.units)
}

spec fn grams_on(today: Stock, plan: Plan, day: Size) -> Int {
  milligrams_on(today, plan, day).ceil_div(1000)
}

// Today's stock on each day from day 0 through harvest, as if no fish were lost or thinned.
pub fn grow(today: Stock, plan: Plan) -> List<Stock> fails NoPlan {
  claim succeeds
    == (plan.harvest_weight is some(goal)
      and goal > today.weight
      and any day in 0..=3650 { grams_on(today, plan, day) >= goal.units })
  claim if succeeds { result.size >= 2 and result[0] == today }

  // Harvest is the first day that reaches the harvest weight, and the fish then weigh exactly that.
  claim if succeeds and plan.harvest_weight is some(goal) {
    every day, stock in result {
      grams = grams_on(today, plan, day)
      (grams >= goal.units) == (day == result.size - 1)
        and stock.weight.units == min(grams, goal.units)
        and stock.feed_rate == rate_at(today, plan, stock.weight)
    }
  }

  harvest = plan.harvest_weight else fail NoPlan.no_harvest_weight
  if harvest <= today.weight { fail NoPlan.already_grown }

  var days = List<Stock>(), milligrams = today.weight.units * 1000
  for day in 0..=last_day {
    invariant days.size == day and milligrams == milligrams_on(today, plan, day)
    invariant day == 0 or days[0] == today
    invariant every earlier in 0..day {
      grams_on(today, plan, earlier) < harvest.units
        and days[earlier].weight.units == grams_on(today, plan, earlier)
        and days[earlier].feed_rate == rate_at(today, plan, days[earlier].weight)
    }

    weight: Weight = Thousandths.units(min(milligrams.ceil_div(1000), harvest.units))
    feed_rate = rate_at(today, plan, weight)
    days.push(Stock { ..today, weight, feed_rate })
    if weight == harvest { return days }
    milligrams += (milligrams * feed_rate.units).ceil_div(plan.conversion.units * 100)
  }

  fail NoPlan.too_slow
}
