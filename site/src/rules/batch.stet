// Follows a batch of fish from today through harvest.
import ./design { Design, Feed, FishCount, Plan, Stock, max_fish }
import ./feeding { feed_cap }
import ./growth { NoPlan, grow }
import ./limits { is_safe }
import ./restocking { agrees_with_typing, capacity_for }
import ./survival { after_losses, dying, fewer_last, left_on, most_that_last }

part proofs/batch

// `stock` is what's left after the day's losses and thinning, and is what the day is judged on.
pub data Day { stock: Stock, lost: Int, thinned: Int, is_safe: Bool }

pub fn Day.feed(self) -> Feed { @stock.feed_for(@stock.fish) }

// The days run from day 0 through harvest.
pub data Forecast { days: List<Day>, feed_cap: Feed?, largest_batch: FishCount? }
  where days.size >= 1

pub fn Forecast.harvest_day(self) -> Size { @days.size - 1 }

pub fn Forecast.harvest(self) -> Stock { @days[@harvest_day()].stock }

// The grams that are eaten before harvest day.
pub fn Forecast.feed_eaten(self) -> Int { @days[..@harvest_day()].sum(day => Int(day.feed())) }

pub fn Forecast.first_failing_day(self) -> Size? {
  claim every at in 0..(result else @days.size) { @days[at].is_safe }
  claim if result is some(first) { not @days[first].is_safe }

  @days.find_where(day => not day.is_safe)
}

// The first day on which a thinning takes any fish.
pub fn Forecast.first_thinning(self) -> Size? {
  claim every at in 0..(result else @days.size) { @days[at].thinned <= 0 }
  claim if result is some(first) { @days[first].thinned > 0 }

  @days.find_where(day => day.thinned > 0)
}

pub fn Forecast.days_where(self, test: fn(Size, Day) -> Bool) -> List<Size> {
  var found = List<Size>()
  for at, day in @days {
    if test(at, day) { found.push(at) }
  }

  found
}

pub fn forecast(design: Design) -> Forecast fails NoPlan {
  claim succeeds == (grow(design.stock, design.plan) returns _)
  claim if succeeds { result.feed_cap == feed_cap(design) }

  // A day is called safe just if it would be, were it typed under Stock.
  claim if succeeds {
    every day in result.days {
      day.is_safe == is_safe(design.with_stock(day.stock), day.stock.fish)
    }
  }

  // The fish stocked equal the fish lost, thinned and harvested.
  claim if succeeds {
    design.stock.fish
      == result.days.sum(day => day.lost)
        + result.days.sum(day => day.thinned)
        + result.harvest().fish
  }

  // Every batch up to the largest meets every limit through harvest, and no larger one does.
  claim if succeeds {
    every fish: FishCount {
      stays_safe(design, result.days, fish, 0, result.days.size)
        == (fish <= (result.largest_batch else 0))
    }
  }

  claim if succeeds {
    every at in 0..result.days.size {
      is_counted(design.stock.fish, design.plan, result.days, at)
        and is_thinned_least(design, result.days, at)
    }
  }

  claim if succeeds and grow(design.stock, design.plan) returns sizes {
    result.days.size == sizes.size and every at, day in result.days {
      day.stock.weight == sizes[at].weight and day.stock.feed_rate == sizes[at].feed_rate
    }
  }

  grown = grow(design.stock, design.plan)
  cap = feed_cap(design)
  capacities = grown.map(stock => capacity_for(design, cap, stock))
  days = follow(design.stock.fish, design.plan, grown, capacities)
  prove every at, day in days {
    every fish: FishCount { is_safe_with(design, day, fish) == (fish <= capacities[at]) }
  } by {
    agrees_with_typing(design, Stock { ..day.stock, fish }, fish)
  }

  prove every at in 0..days.size { is_thinned_least(design, days, at) } by {
    thins_least(design, days, capacities, at)
  }

  proof finds_the_most(design, days, capacities, max_fish, 0, days.size)
  largest_batch = most_that_last(max_fish, design.plan.losses, capacities, 0, days.size)
  Forecast { days, feed_cap: cap, largest_batch }
}

fn follow(stocked: FishCount, plan: Plan, grown: [Stock], capacities: [Int]) -> List<Day> {
  require grown.size == capacities.size
  claim result.size == grown.size
  claim every at in 0..result.size { follows(stocked, plan, grown, capacities, result, at) }
  claim stocked
    == result.sum(day => day.lost)
      + result.sum(day => day.thinned)
      + fish_before(stocked, result, result.size)

  var days = List<Day>(), fish = stocked
  for day, stock in grown {
    invariant days.size == day and fish == fish_before(stocked, days, day)

    alive = after_losses(fish, plan.losses, day)
    kept = after_thinning(alive, plan, capacities, day)
    days.push(Day {
      stock: Stock { ..stock, fish: kept },
      lost: fish - alive,
      thinned: alive - kept,
      is_safe: kept <= capacities[day],
    })

    fish = kept
  }

  days
}

fn after_thinning(fish: FishCount, plan: Plan, capacities: [Int], day: Size) -> FishCount {
  require day < capacities.size
  claim result <= fish

  interval = plan.thinning else return fish
  harvest = capacities.size - 1
  if day % interval != 0 or day == harvest { return fish }

  // There's no thinning on harvest day, so the last one before it has to cover that day too.
  end = if day + interval < harvest { day + interval } else { harvest + 1 }
  most_that_last(fish, plan.losses, capacities, day, end) else fish
}
