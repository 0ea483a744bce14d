// Follows a batch of fish from today through harvest.
import ./design { Design, Feed, FishCount, Plan, Stock, max_fish }
import ./growth { NoPlan, grow }
import ./restocking { capacity_for, most_feed }
import ./survival { after_losses, most_that_last }

// `stock` is what's left after the day's losses and thinning, and is what the day is judged on.
pub data Day { stock: Stock, lost: Int, thinned: Int, is_safe: Bool }

pub fn Day.feed(self) -> Feed { @stock.feed_for(@stock.fish) }

// The days run from day 0 through harvest.
pub data Forecast { days: List<Day>, feed_cap: Feed, largest_batch: FishCount? }
  where days.size >= 1

pub fn Forecast.harvest_day(self) -> Size { @days.size - 1 }

pub fn Forecast.harvest(self) -> Stock { @days[@harvest_day()].stock }

// The grams that are eaten before harvest day.
pub fn Forecast.feed_eaten(self) -> Int { @days[..@harvest_day()].sum(day => Int(day.feed())) }

pub fn Forecast.first_failing_day(self) -> Size? { @days.find_where(day => not day.is_safe) }

pub fn Forecast.days_where(self, test: fn(Size, Day) -> Bool) -> List<Size> {
  var found = List<Size>()
  for at, day in @days {
    if test(at, day) { found.push(at) }
  }

  found
}

pub fn forecast(design: Design) -> Forecast fails NoPlan {
  grown = grow(design.stock, design.plan)
  feed_cap = most_feed(design)
  capacities = grown.map(stock => capacity_for(design, feed_cap, stock))
  Forecast {
    days: follow(design.stock.fish, design.plan, grown, capacities),
    feed_cap,
    largest_batch: most_that_last(max_fish, design.plan.losses, capacities, 0, grown.size),
  }
}

fn follow(stocked: FishCount, plan: Plan, grown: [Stock], capacities: [Int]) -> List<Day> {
  require grown.size == capacities.size

  var days = List<Day>(), fish = stocked
  for day, stock in grown {
    alive = after_losses(fish, plan.losses, day)
    kept = after_thinning(alive, plan, capacities, day)
    days.push(Day {
      stock: Stock { ..stock, fish: kept },
      lost: fish - alive,
      thinned: alive - kept,
      is_safe: kept <= capacities[day],
    })

    fish = kept
  }

  days
}

fn after_thinning(fish: FishCount, plan: Plan, capacities: [Int], day: Size) -> FishCount {
  require day < capacities.size

  interval = plan.thinning else return fish
  harvest = capacities.size - 1
  if day % interval != 0 or day == harvest { return fish }

  // There's no thinning on harvest day, so the last one before it has to cover that day too.
  end = if day + interval < harvest { day + interval } else { harvest + 1 }
  most_that_last(fish, plan.losses, capacities, day, end) else fish
}
