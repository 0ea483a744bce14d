// Follows a number of fish through their losses, against the loop's capacity on each day.
import ./design { FishCount, Losses }
import ./search { last_passing }

pub const days_between_losses = 30

// Days 30, 60 and so on begin with the losses, rounded down to whole fish.
pub spec fn dying(fish: FishCount, losses: Losses, day: Size) -> Int {
  if day > 0 and day % 30 == 0 { fish * losses.units / 1000 } else { 0 }
}

// How many of the fish that were left on day `first` are still alive on a later one.
pub spec fn left_on(fish: FishCount, losses: Losses, first: Size, day: Size) -> FishCount {
  claim result <= fish

  if day <= first { return fish }
  before = left_on(fish, losses, first, day - 1)
  before - dying(before, losses, day)
}

// The fish that are left once this day has begun with its losses.
pub fn after_losses(fish: FishCount, losses: Losses, day: Size) -> FishCount {
  claim fish - result == dying(fish, losses, day)

  if day == 0 or day % days_between_losses != 0 { return fish }
  fish - fish * losses.units / 1000
}

// Whether the fish that are left on day `first` stay within capacity on each day before `end`.
fn lasts(fish: FishCount, losses: Losses, capacities: [Int], first: Size, end: Size) -> Bool {
  require end <= capacities.size
  claim result == every day in first..end { left_on(fish, losses, first, day) <= capacities[day] }

  var left = fish
  for day in first..end {
    invariant left == left_on(fish, losses, first, max(day - 1, first))

    if day > first { left = after_losses(left, losses, day) }
    if left > capacities[day] { return false }
  }

  true
}

// The most of these fish that last from day `first` until day `end`, or none if not even one does.
pub fn most_that_last(
  fish: FishCount,
  losses: Losses,
  capacities: [Int],
  first: Size,
  end: Size,
) -> FishCount? {
  require end <= capacities.size
  claim (result is none) == not lasts(1, losses, capacities, first, end)
  claim if result is some(most) {
    most <= fish
      and lasts(most, losses, capacities, first, end)
      and (most == fish or not lasts(most + 1, losses, capacities, first, end))
  }

  if not lasts(1, losses, capacities, first, end) { return none }
  last_passing(
    1,
    fish,
    count => FishCount.of(count) is some(kept) and lasts(kept, losses, capacities, first, end),
  )
}

// A smaller batch never has more fish left than a larger one.
proof fn fewer_stay_fewer(few: FishCount, many: FishCount, losses: Losses, first: Size, day: Size) {
  require few <= many
  claim left_on(few, losses, first, day) <= left_on(many, losses, first, day)

  if day > first { fewer_stay_fewer(few, many, losses, first, day - 1) }
}

// So if some fish last, then any fewer do, and the search finds the very most.
pub proof fn fewer_last(
  few: FishCount,
  many: FishCount,
  losses: Losses,
  capacities: [Int],
  first: Size,
  end: Size,
) {
  require few <= many and end <= capacities.size
  claim if lasts(many, losses, capacities, first, end) {
    lasts(few, losses, capacities, first, end)
  }

  prove every day in first..end {
    left_on(few, losses, first, day) <= left_on(many, losses, first, day)
  } by {
    fewer_stay_fewer(few, many, losses, first, day)
  }
}

expect after_losses(1000, 2, each(0, 29, 31)) == 1000 and after_losses(980, 2, 60) == 961
expect after_losses(4, 20, 30) == 4 and after_losses(5, 20, 30) == 4
