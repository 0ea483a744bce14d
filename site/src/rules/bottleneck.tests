import ./capacity { capacity }
import ./design { Biology, Limits }
import ./editing { set_units }
import ./farms { Farm, awkward_farm, switched_farm }
import ./fitting { fitted }
import ./hydraulics { Pipework }
import ./leveling { find_levels }
import ./limits { room_for }
import ./parts { Figures, Part }
import ./samples { Sample }

fn bottleneck_of(design: Design) -> Bottleneck {
  find_bottleneck(design) else panic("there's no cap")
}

fn blame_after(change: fn(edit Design)) -> (Limit, Cause) {
  var design = Sample.grow_out.design()
  change(edit design)
  found = bottleneck_of(design)
  (found.limit, found.cause)
}

// The parts are the tanks, a screen, a drain, moving beds, pumps and a cone.
expect blame_after(it => it.parts[5].figures.rating = 5) == (Limit.oxygen, Cause.flat_out(5))
expect blame_after(it => it.parts[1].figures.flow = 20) == (Limit.solids, Cause.bypassed(1))
expect blame_after(it => it.parts[3].units = 1) == (Limit.ammonia, Cause.flat_out(3))
expect blame_after(it => it.limits.nitrate = 10) == (Limit.nitrate, Cause.bypassed(2))
expect blame_after(it => it.limits.ammonia = 0.3) == (Limit.ammonia, Cause.too_slow(4))
expect blame_after(it => it.limits.filter_oxygen = 8) == (Limit.filter_oxygen, Cause.bypassed(5))
expect blame_after(it => it.limits.filter_oxygen = 30) == (Limit.filter_oxygen, Cause.starved(3))

expect blame_after(it => it.parts.retain(part => part.id != 1))
  == (Limit.solids, Cause.missing(:screen))

// A part that does nothing is to blame, and not the pumps, even if it's bypassed too.
expect blame_after(it => it.parts[3].figures.efficiency = 0)
  == (Limit.ammonia, Cause.ineffective(3))

expect blame_after(it => it.parts[3].figures.rating = 0) == (Limit.ammonia, Cause.ineffective(3))
expect blame_after(it => it.parts[5].figures.efficiency = 0) == (Limit.oxygen, Cause.ineffective(5))

// No number of cones that aim for 26 mg/L would reach 30.
expect blame_after(it => it.limits.oxygen = 30) == (Limit.oxygen, Cause.ineffective(5))

expect blame_after(it => it.parts[1].is_on = false) == (Limit.solids, Cause.off(1))
expect blame_after(it => it.parts[2].is_on = false) == (Limit.nitrate, Cause.off(2))
expect blame_after(it => it.parts[3].is_on = false) == (Limit.ammonia, Cause.off(3))
expect blame_after(it => it.parts[5].is_on = false) == (Limit.oxygen, Cause.off(5))

test "the first stage that's off is blamed, but only for a substance that it would treat" {
  var design = Sample.grow_out.design()
  for id in [u8(8), 9] {
    design.parts.insert(2, Part { ..Part(id, :bow_screen, 0), is_on: false })
  }

  design = find_levels(design) else panic("the hall can be leveled")
  expect bottleneck_of(design).cause == :bypassed(7)
  design.limits.solids = 5
  expect bottleneck_of(design).cause == :off(2)
}

test "a filter that's off is blamed for oxygen just if it aerates, with no oxygen equipment" {
  var nursery = Sample.nursery.design()
  nursery.parts[4].is_on = false
  expect bottleneck_of(nursery).limit == :oxygen and bottleneck_of(nursery).cause == :off(4)
  nursery.parts[4].figures.aeration = 0
  expect bottleneck_of(nursery).cause == :missing(:oxygen)

  var hall = Sample.grow_out.design()
  for at in [3, 5] { hall.parts[at].is_on = false }

  expect bottleneck_of(hall).cause == :off(5)
}

test "a filter that's off isn't starved, and pumps that are off aren't too slow" {
  var design = Sample.grow_out.design()
  design.parts.insert(4, Part { ..Part(9, :low_lift_pump, 0.1), is_on: false })
  design.limits.ammonia = 0.3
  expect bottleneck_of(design).cause == :too_slow(5)

  // The basin strips out some of the cone's oxygen, so there's less at the fixed bed than before
  // it.
  design = Sample.grow_out.design()
  design.parts.insert(4, Part { ..Part(9, :fixed_bed, 0), is_on: false })
  design.parts.insert(4, Part(8, :air_basin, 0))
  design.limits.filter_oxygen = 30
  design = find_levels(design) else panic("the hall can be leveled")
  expect bottleneck_of(design).cause == :starved(3)
}

test "a stage that can't take another unit is still blamed" {
  var design = Sample.grow_out.design()
  design.parts[5].units = 50
  design.parts[5].figures.flow = 1
  expect bottleneck_of(design).cause == :bypassed(5)
}

test "a full stage isn't said to be too small when no more of it would help" {
  var design = Sample.grow_out.design()
  design.parts[5].units = 50
  design.parts[5].figures.flow = 1
  design.limits.oxygen = 30
  expect bottleneck_of(design).cause == :ineffective(5)
}

test "a filter that works isn't excused by one that doesn't" {
  var design = Sample.grow_out.design()
  design.parts[3].units = 1
  design.parts.insert(3, Part(9, :fixed_bed, 0))
  design.parts[3].figures.rating = 0
  design = find_levels(design) else panic("the hall can be leveled")
  expect bottleneck_of(design).cause == :flat_out(4)
}

test "the pipes are blamed once they're too narrow for another pump to help" {
  var design = Sample.broodstock.design()
  design.pipework.bore = 200
  design = find_levels(design) else panic("the raceways can be leveled")
  expect bottleneck_of(design).cause == :too_slow(3)
  set_units(edit design, 3, 3)
  expect bottleneck_of(design).cause == :narrow_pipes
}

test "a little more flow can help when a lot more would bypass the cones" {
  var design = Sample.grow_out.design()
  design.parts[4].units = 3
  design.parts[5].units = 4
  design.pipework = Pipework { bore: 165, loss_factor: 1.4 }
  design.limits.filter_oxygen = 14
  design = find_levels(design) else panic("the hall can be leveled")
  Bottleneck { feed, limit, cause } = bottleneck_of(design)
  expect (limit, cause) == (Limit.filter_oxygen, Cause.narrow_pipes)

  design.pipework.bore = 330
  expect cap_of(design, limit) > feed
  expect cap_of(find_levels(design) else design, limit) < feed
}

test "two sets of pumps that give the same flow share the blame" {
  var design = Sample.grow_out.design()
  design.limits.ammonia = 0.3

  // Each lifts 7.10 m.
  design.parts.insert(4, Part(9, :high_lift_pump, -7.2, units: 2))
  expect bottleneck_of(design).cause == :all_pumps
}

test "of two pumps, it's the weaker that's too slow" {
  var design = Sample.grow_out.design()
  design.limits.ammonia = 0.3
  design.parts.insert(4, Part(9, :low_lift_pump, -0.1, units: 2))
  expect bottleneck_of(design).cause == :too_slow(5)
}

test "a drain of 36 m³ a day at 10 mg/L carries off the nitrogen of about 10 kg of feed" {
  var design = Sample.grow_out.design()
  design.limits.nitrate = 10

  // It also takes 0.142 mg/L of ammonia, and 36 × 10.142 / 35 is 10.43.
  expect bottleneck_of(design).feed / 10 == 1043
}

test "the capacity is as many fish as the feed cap and the tanks allow" (farm: Farm) {
  design = farm.design()
  expect (capacity(design) else 0) == min(bottleneck_of(design).feed / 50, room_for(design))
}

test "another unit of the part that's blamed lets its limit take more feed" (farm: Farm) {
  var design = farm.design()
  found = bottleneck_of(design)

  // A starved filter needs oxygen, and not more of itself.
  if found.cause is :starved(_) { return }
  design.parts[found.cause.part() else panic("a farm has every kind of part")].units += 1
  expect allowed_by(design, found.limit) > found.feed
}

// What this limit allows once each of these stages has one more unit, as the page would add it.
fn cap_with_more(take design: Design, stages: [Size], limit: Limit) -> Feed {
  for at in stages { set_units(edit design, at, design.parts[at].units + 1) }

  cap_of(design, limit)
}

fn cap_of(design: Design, limit: Limit) -> Feed {
  if design.profile().circulates() { allowed_by(design, limit) } else { 0 }
}

// What one limit allows at the pumps' flow, whether or not the falls would carry that.
fn allowed_by(design: Design, limit: Limit) -> Feed {
  feed_allowed(design, design.profile().pumped_flow, [limit]) else max_feed
}

test "what the page says of the blame is so, on an awkward farm" (seed: u32) {
  set_time_limit(120s)
  check_blame(awkward_farm(seed))
}

test "what the page says of the blame is so, with stages switched off" (seed: u32) {
  set_time_limit(120s)
  check_blame(switched_farm(seed))
}

fn check_blame(take design: Design) {
  // Otherwise the limit on filter oxygen seldom goes first.
  (drawn, tanks) = (design.limits.filter_oxygen, design.limits.oxygen)
  design.limits.filter_oxygen = each(drawn, tanks, tanks * 2)
  Bottleneck { feed, limit, cause } = bottleneck_of(design)
  pumps = design.positions_of(:pump)
  treating = design.positions_of(treated_by(limit.substance))
  expect cause is :off(_) or treating.all(at => design.parts[at].is_on)
  if cause.part() is some(at) { expect design.parts[at].is_on == (cause is not :off(_)) }
  match cause {
    :off(at) if treating.is_empty() =>
      expect limit.substance == :oxygen and design.parts[at].figures.aeration > 0
    :off(at) => expect treating.first_where(it => not design.parts[it].is_on) == at
    :flat_out(at) | :bypassed(at) =>
      expect treating.has(at) and cap_with_more(design, [at], limit) > feed
    :too_slow(at) => expect pumps.has(at) and cap_with_more(design, [at], limit) > feed
    :all_pumps | :narrow_pipes => {
      expect (pumps + treating).all(at => cap_with_more(design, [at], limit) <= feed)
      expect (cap_with_more(design, pumps, limit) > feed) == (cause == :all_pumps)
      if cause == :narrow_pipes {
        var wider = copy design
        wider.pipework.bore *= 2
        if not wider.profile().circulates() { wider = find_levels(wider) else wider }
        expect cap_of(wider, limit) > feed
      }
    }
    :ineffective(at) => {
      expect treating.has(at) and treating.all(it => cap_with_more(design, [it], limit) <= feed)

      // It's not a way to avoid an answer: the part does nothing, or aims under the limit.
      (part, figures) = (design.parts[at], design.parts[at].figures)
      aim = if part.model == :air_basin { design.biology.saturation } else { figures.oxygen_target }
      expect figures.efficiency == 0
        or figures.rating == 0
        or (limit == :oxygen and aim <= design.limits.oxygen)
    }
    :missing(kind) => expect kind == treated_by(limit.substance) and treating.is_empty()
    :starved(at) => {
      expect limit == :filter_oxygen and design.parts[at].model.kind == :biofilter
      expect (pumps + treating).all(it => cap_with_more(design, [it], limit) <= feed)
    }
  }
}

test "a full stage is only said to be too small if a larger one would take more feed" (seed: u32) {
  set_time_limit(120s)
  var design = awkward_farm(seed)

  // This is much the same farm, with fifty small units in each stage.
  for at in 1..design.parts.size {
    Part { units, figures, .. } = copy design.parts[at]
    design.parts[at].units = 50
    design.parts[at].figures.flow = Tenths.units(max(figures.flow.units * units / 50, 1))
    design.parts[at].figures.rating = Hundredths.units(figures.rating.units * units / 50)
  }

  if not design.profile().circulates() { return }
  Bottleneck { feed, limit, cause } = bottleneck_of(design)
  if cause is :flat_out(at) | :bypassed(at) | :too_slow(at) {
    // Twice the pumps may be more than any levels can hold back, so a small step counts too.
    expect [102, 200].any(percent => cap_when_scaled(copy design, at, percent, limit) > feed)
  }
}

fn cap_when_scaled(take design: Design, at: Size, percent: Int, limit: Limit) -> Feed {
  Figures { flow, rating, .. } = copy design.parts[at].figures
  design.parts[at].figures.flow = Tenths.units((flow.units * percent).ceil_div(100))
  design.parts[at].figures.rating = Hundredths.units((rating.units * percent).ceil_div(100))
  max(cap_of(design, limit), cap_of(fitted(design) else design, limit))
}

test "the feed cap meets every limit at once, whatever the figures" (
  farm: Farm,
  part: Part,
  biology: Biology,
  limits: Limits,
) {
  var design = Design { ..farm.design(), biology, limits }
  design.parts[part.id % design.parts.size].figures = part.figures
  flow = max(design.profile().pumped_flow, 1)
  feed = feed_allowed(design, flow, Limit.all) else max_feed
  expect feed == 0 or Limit.all.all(limit => limit.is_met(design, Load { flow, feed }))

  // Nor does looking for the cause panic, whichever limit goes first.
  for limit in Limit.all {
    _ = cause_of(design, Load { flow, feed: min(feed + 1, max_feed) }, limit)
  }
}
