// Grows a fish from today's weight to the harvest weight, a day at a time.
import ./design { FeedRate, Plan, Stock, Weight }
import ./parts { Thousandths }

pub const last_day = 3650

pub type NoPlan = no_harvest_weight | already_grown | too_slow

// The feed rate for fish that have grown to this weight.
fn rate_at(today: Stock, plan: Plan, weight: Weight) -> FeedRate {
  reached = plan.feed_table.filter(row => today.weight < row.from <= weight)
  reached.max_by(row => row.from)?.rate else today.feed_rate
}

// Today's stock on each day from day 0 through harvest, as if no fish were lost or thinned.
pub fn grow(today: Stock, plan: Plan) -> List<Stock> fails NoPlan {
  harvest = plan.harvest_weight else fail NoPlan.no_harvest_weight
  if harvest <= today.weight { fail NoPlan.already_grown }

  var days = List<Stock>(), milligrams = today.weight.units * 1000
  for _ in 0..=last_day {
    weight: Weight = Thousandths.units(min(milligrams.ceil_div(1000), harvest.units))
    feed_rate = rate_at(today, plan, weight)
    days.push(Stock { ..today, weight, feed_rate })
    if weight == harvest { return days }
    milligrams += (milligrams * feed_rate.units).ceil_div(plan.conversion.units * 100)
  }

  fail NoPlan.too_slow
}
