import ./capacity { capacity }
import ./design { Biology, Limits }
import ./farms { Farm }
import ./limits { room_for }
import ./parts { Part }
import ./samples { Sample }

fn bottleneck_of(design: Design) -> Bottleneck { bottleneck(design, design.profile().pumped_flow) }

fn blame_after(change: fn(edit Design)) -> (Limit, Cause) {
  var design = Sample.grow_out.design()
  change(edit design)
  found = bottleneck_of(design)
  (found.limit, found.cause)
}

// The parts are the tanks, a screen, a drain, moving beds, pumps and a cone.
expect blame_after(it => it.parts[5].figures.rating = 5) == (Limit.oxygen, Cause.flat_out(5))
expect blame_after(it => it.parts[1].figures.flow = 20) == (Limit.solids, Cause.bypassed(1))
expect blame_after(it => it.parts[3].units = 1) == (Limit.ammonia, Cause.flat_out(3))
expect blame_after(it => it.limits.nitrate = 10) == (Limit.nitrate, Cause.bypassed(2))
expect blame_after(it => it.limits.ammonia = 0.3) == (Limit.ammonia, Cause.too_slow(4))
expect blame_after(it => it.limits.filter_oxygen = 8) == (Limit.filter_oxygen, Cause.starved(3))

expect blame_after(it => it.parts.retain(part => part.id != 1))
  == (Limit.solids, Cause.missing(:screen))

test "of two pumps, it's the weaker that's too slow" {
  var design = Sample.grow_out.design()
  design.limits.ammonia = 0.3
  design.parts.insert(4, Part(9, :low_lift_pump, -0.1, units: 2))
  expect bottleneck_of(design).cause == :too_slow(5)
}

test "a drain of 36 m³ a day at 10 mg/L carries off the nitrogen of about 10 kg of feed" {
  var design = Sample.grow_out.design()
  design.limits.nitrate = 10

  // It also takes 0.142 mg/L of ammonia, and 36 × 10.142 / 35 is 10.43.
  expect bottleneck_of(design).feed / 10 == 1043
}

test "the capacity is as many fish as the feed cap and the tanks allow" (farm: Farm) {
  design = farm.design()
  expect (capacity(design) else 0) == min(bottleneck_of(design).feed / 50, room_for(design))
}

test "another unit of the part that's blamed lets its limit take more feed" (farm: Farm) {
  var design = farm.design()
  found = bottleneck_of(design)

  // A starved filter needs oxygen, and not more of itself.
  if found.cause is :starved(_) { return }
  design.parts[found.cause.part() else panic("a farm has every kind of part")].units += 1
  expect feed_cap(design, design.profile().pumped_flow, found.limit) > found.feed
}

test "the feed cap meets every limit at once, whatever the figures" (
  farm: Farm,
  part: Part,
  biology: Biology,
  limits: Limits,
) {
  var design = Design { ..farm.design(), biology, limits }
  design.parts[part.id % design.parts.size].figures = part.figures
  flow = max(design.profile().pumped_flow, 1)
  feed = bottleneck(design, flow).feed
  expect feed == 0 or Limit.all.all(limit => limit.is_met(design, Load { flow, feed }))
}
