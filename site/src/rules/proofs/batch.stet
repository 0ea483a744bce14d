// What a forecast promises, spelled out by the verdict that each day would get, and the steps from
// the daily capacities to that.
part of batch

// Whether this many fish would be safe, if they were typed in with this day's weight and feed rate.
spec fn is_safe_with(design: Design, day: Day, fish: FishCount) -> Bool {
  is_safe(design.with_stock(Stock { ..day.stock, fish }), fish)
}

// Whether the fish that are left on day `first` stay safe before day `end`, with no more thinning.
spec fn stays_safe(design: Design, days: [Day], fish: FishCount, first: Size, end: Size) -> Bool {
  require end <= days.size

  every at in first..end {
    is_safe_with(design, days[at], left_on(fish, design.plan.losses, first, at))
  }
}

spec fn fish_before(stocked: FishCount, days: [Day], at: Size) -> FishCount {
  require at <= days.size

  if at == 0 { stocked } else { days[at - 1].stock.fish }
}

// A day has the fish of the day before, less its losses and its thinning.
spec fn is_counted(stocked: FishCount, plan: Plan, days: [Day], at: Size) -> Bool {
  require at < days.size

  (day, before) = (days[at], fish_before(stocked, days, at))
  day.lost == dying(before, plan.losses, at)
    and day.thinned >= 0
    and day.stock.fish == before - day.lost - day.thinned
}

// If a thinning falls on this day, it answers for the days before the next one, or through harvest.
spec fn thinned_until(plan: Plan, at: Size, day_count: Size) -> Size? {
  interval = try plan.thinning
  if at % interval != 0 or at >= day_count - 1 { return none }
  if at + interval >= day_count - 1 { day_count } else { at + interval }
}

// A thinning leaves the most fish that stay safe, and takes none if not even one would.
spec fn is_thinned_least(design: Design, days: [Day], at: Size) -> Bool {
  require at < days.size

  day = days[at]
  if thinned_until(design.plan, at, days.size) is some(end)
      and stays_safe(design, days, 1, at, end) {
    every fish: FishCount {
      fish > day.stock.fish + day.thinned
        or stays_safe(design, days, fish, at, end) == (fish <= day.stock.fish)
    }
  } else {
    day.thinned == 0
  }
}

spec fn is_kept(plan: Plan, capacities: [Int], day: Day, at: Size) -> Bool {
  require at < capacities.size

  FishCount.of(day.stock.fish + day.thinned) is some(alive)
    and day.stock.fish == after_thinning(alive, plan, capacities, at)
}

spec fn follows(
  stocked: FishCount,
  plan: Plan,
  grown: [Stock],
  capacities: [Int],
  days: [Day],
  at: Size,
) -> Bool {
  require at < days.size <= grown.size and grown.size == capacities.size

  day = days[at]
  day.stock == Stock { ..grown[at], fish: day.stock.fish }
    and day.is_safe == (day.stock.fish <= capacities[at])
    and is_counted(stocked, plan, days, at)
    and is_kept(plan, capacities, day, at)
}

spec fn are_capacities(design: Design, days: [Day], capacities: [Int]) -> Bool {
  days.size == capacities.size and every at, day in days {
    every fish: FishCount { is_safe_with(design, day, fish) == (fish <= capacities[at]) }
  }
}

proof fn finds_the_most(
  design: Design,
  days: [Day],
  capacities: [Int],
  alive: FishCount,
  first: Size,
  end: Size,
) {
  require are_capacities(design, days, capacities) and end <= days.size

  spec losses = design.plan.losses
  spec most = most_that_last(alive, losses, capacities, first, end) else 0
  claim every fish: FishCount {
    fish > alive or stays_safe(design, days, fish, first, end) == (fish <= most)
  }

  prove every fish: FishCount {
    fish > alive or stays_safe(design, days, fish, first, end) == (fish <= most)
  } by {
    if fish <= most {
      fewer_last(fish, most, losses, capacities, first, end)
    } else {
      fewer_last(most + 1, fish, losses, capacities, first, end)
    }
  }
}

proof fn thins_least(design: Design, days: [Day], capacities: [Int], at: Size) {
  require are_capacities(design, days, capacities) and at < days.size
  require is_kept(design.plan, capacities, days[at], at)
  claim is_thinned_least(design, days, at)

  if thinned_until(design.plan, at, days.size) is some(end) {
    finds_the_most(design, days, capacities, days[at].stock.fish + days[at].thinned, at, end)
  }
}

// Between one thinning and the next, only the losses take fish.
proof fn only_losses_follow(design: Design, days: [Day], first: Size, at: Size) {
  require thinned_until(design.plan, first, days.size) is some(end) and first <= at < end
  require every day in 0..days.size {
    is_counted(design.stock.fish, design.plan, days, day) and is_thinned_least(design, days, day)
  }

  claim days[at].stock.fish == left_on(days[first].stock.fish, design.plan.losses, first, at)

  if at > first { only_losses_follow(design, days, first, at - 1) }
}

// Whoever thins as the plan says has no failing day, so long as a single fish would be safe.
pub proof fn thinning_leaves_no_gap(design: Design, at: Size) {
  claim if forecast(design) returns found
      and design.plan.thinning is not none
      and at < found.days.size
      and (every day in found.days { is_safe_with(design, day, 1) }) {
    found.days[at].is_safe
  }

  if forecast(design) returns found
      and design.plan.thinning is some(interval)
      and at < found.days.size {
    latest = min(at, found.days.size - 2) / interval * interval
    only_losses_follow(design, found.days, latest, at)
    if (every day in found.days { is_safe_with(design, day, 1) })
        and thinned_until(design.plan, latest, found.days.size) is some(end) {
      prove stays_safe(design, found.days, found.days[latest].stock.fish, latest, end)
    }
  }
}
