// The two answers that the page leads with: whether the loop works, and how many fish it can hold.
import ./design { Design, FishCount, max_fish }
import ./limits { fewer_are_safe, is_safe, meets_limits }
import ./search { last_passing }
import ./water { Load, Substance, can_settle, settled }

// The load that the entered stock puts on the loop, or none if the water doesn't go round.
pub fn load_on(design: Design) -> Load? {
  claim (result is not none) == design.profile().circulates()
  claim if result is some(load) {
    load.flow == design.profile().pumped_flow
      and load.feed == design.stock.feed_for(design.stock.fish)
  }

  profile = design.profile()
  if not profile.circulates() { return none }
  Load { flow: profile.pumped_flow, feed: design.stock.feed_for(design.stock.fish) }
}

pub type Verdict = stopped | unsettled | over_limit | sound

pub fn verdict(design: Design) -> Verdict {
  claim (result == :sound) == is_safe(design, design.stock.fish)
  claim (result == :stopped) == not design.profile().circulates()

  // A loop that can't settle is reported as failing.
  claim if load_on(design) is some(running) {
    (result == :unsettled)
      == any substance: Substance { not can_settle(design, running, substance) }
  }

  load = load_on(design) else return :stopped
  if Substance.all.any(substance => settled(design, load, substance) is none) { return :unsettled }
  if meets_limits(design, design.stock.fish) { :sound } else { :over_limit }
}

// The most fish that meet every limit, or none if not even one does.
pub fn capacity(design: Design) -> FishCount? {
  claim (result is none) == not is_safe(design, 1)
  claim if result is some(fish) {
    is_safe(design, fish) and (fish == max_fish or not is_safe(design, fish + 1))
  }

  if not meets_limits(design, 1) { return none }
  last_passing(
    1,
    max_fish,
    count => FishCount.of(count) is some(fish) and meets_limits(design, fish),
  )
}

// Every stock up to the capacity meets the limits, and no larger one does.
pub proof fn capacity_is_exact(design: Design, fish: FishCount) {
  claim is_safe(design, fish) == (capacity(design) is some(most) and fish <= most)

  match capacity(design) {
    some(found) if fish <= found => fewer_are_safe(design, fish, found)
    some(found) => if is_safe(design, fish) { fewer_are_safe(design, found + 1, fish) }
    none => if is_safe(design, fish) { fewer_are_safe(design, 1, fish) }
  }
}
