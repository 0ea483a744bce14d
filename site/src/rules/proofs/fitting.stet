// Why no levels can carry a flow that has no heights.
part of fitting

// Whether `other` is the design at levels where it runs with at least this flow.
spec fn reaches(other: Design, design: Design, flow: Flow) -> Bool {
  differ_only_in_levels(other, design)
    and other.profile().circulates()
    and other.profile().pumped_flow >= flow
}

// After the last part come the tanks again.
spec fn level_of(design: Design, at: Size) -> Int {
  design.parts[if at < design.parts.size { at } else { 0 }].level.units
}

spec fn rises_within(other: Design, at: Size, most: Int?) -> Bool {
  most is some(rise) and level_of(other, at + 1) - level_of(other, at) <= rise
}

proof fn none_rises_more(design: Design, flow: Flow, at: Size) {
  require flow >= 1 and at < design.parts.size
  claim every other: Design {
    not reaches(other, design, flow) or rises_within(other, at, most_rise(design, at, flow))
  }

  prove every other: Design {
    not reaches(other, design, flow) or rises_within(other, at, most_rise(design, at, flow))
  } by {
    if reaches(other, design, flow) { rises_no_more(other, design, flow, at) }
  }
}

// A pipe that carries one flow can carry any smaller one.
proof fn rises_no_more(other: Design, design: Design, flow: Flow, at: Size) {
  require flow >= 1 and at < design.parts.size and reaches(other, design, flow)
  claim rises_within(other, at, most_rise(design, at, flow))

  stations = other.parts.map(station_of)
  slower_loses_less(design.pipework, flow, other.profile().pumped_flow)
  if other.parts[at].is_pumping() {
    prove can_pump(stations, at, design.pipework, flow)
  } else {
    prove rise_after(stations, at) + design.pipework.friction(flow) <= 0
  }
}
