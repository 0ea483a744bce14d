import ../rules/farms { Farm }
import ../rules/samples { Sample }

fn expect_falls_drawn_falling(parts: [Part]) {
  drawn = frames(parts, Scale.fitting(parts))
  for at, part in parts {
    expect part.model.kind == :pump or drawn[at].surface < drawn[at + 1].inlet
  }
}

test "in a sample that runs, every gravity pipe is drawn sloping down" {
  expect_falls_drawn_falling(
    each(Sample.grow_out, Sample.broodstock, Sample.nursery).design().parts
  )
}

test "so is every one in a generated farm" (farm: Farm) {
  expect_falls_drawn_falling(farm.design().parts)
}

test "any parts fit in the picture, without overlapping" (first: Part, others: List<Part>) {
  var parts: List<Part> = [first]
  parts.extend(others[..min(others.size, 8)])
  drawn = frames(parts, Scale.fitting(parts))
  for at in 0..parts.size {
    expect drawn[at].right() < drawn[at + 1].left
    expect 10 < drawn[at].inlet <= drawn[at].surface <= scene_height - vessel_depth
  }
}

expect Scale { low: -150, high: 280 }.ticks() == [-1, 0, 1, 2]
