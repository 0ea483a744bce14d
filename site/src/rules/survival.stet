// Follows a number of fish through their losses, against the loop's capacity on each day.
import ./design { FishCount, Losses }
import ./search { last_passing }

pub const days_between_losses = 30

// The fish that are left once this day has begun with its losses.
pub fn after_losses(fish: FishCount, losses: Losses, day: Size) -> FishCount {
  if day == 0 or day % days_between_losses != 0 { return fish }
  fish - fish * losses.units / 1000
}

// Whether the fish that are left on day `first` stay within capacity on each day before `end`.
fn lasts(fish: FishCount, losses: Losses, capacities: [Int], first: Size, end: Size) -> Bool {
  require end <= capacities.size

  var left = fish
  for day in first..end {
    if day > first { left = after_losses(left, losses, day) }
    if left > capacities[day] { return false }
  }

  true
}

// The most of these fish that last from day `first` until day `end`, or none if not even one does.
pub fn most_that_last(
  fish: FishCount,
  losses: Losses,
  capacities: [Int],
  first: Size,
  end: Size,
) -> FishCount? {
  require end <= capacities.size

  if not lasts(1, losses, capacities, first, end) { return none }
  last_passing(
    1,
    fish,
    count => FishCount.of(count) is some(kept) and lasts(kept, losses, capacities, first, end),
  )
}

expect after_losses(1000, 2, each(0, 29, 31)) == 1000 and after_losses(980, 2, 60) == 961
expect after_losses(4, 20, 30) == 4 and after_losses(5, 20, 30) == 4
