// What it means for a loop to run, spelled out from the figures that were entered. Nothing here is
// shared with the code that finds the flow, apart from the friction, which has a claim of its own.
import ./design { Design, station_of }
import ./hydraulics { Flow, can_pump, rise_after }
import ./parts { Part }

spec fn is_lifting(part: Part) -> Bool { part.model.kind == :pump and part.is_on }

// How far the next part's inlet is above this part's water, in centimeters. A pump's "head" is its
// highest lift, and it needs none at its inlet.
spec fn climb_after(design: Design, at: Size) -> Int {
  require at < design.parts.size

  next = design.parts[(at + 1) % design.parts.size]
  needed = if next.model.kind == :pump { 0 } else { next.figures.head.units }
  next.level.units + needed - design.parts[at].level.units
}

// Whether the pumps at one stage can lift this flow through their pipe. At that flow they lift at
// most their highest lift × (1 − (flow / flow with no lift)²).
spec fn can_lift(design: Design, at: Size, flow: Flow) -> Bool {
  require at < design.parts.size

  pumps = design.parts[at]
  free = pumps.units * pumps.figures.flow.units
  lift = climb_after(design, at) + design.pipework.friction(flow)
  flow <= free and lift * (free * free) <= pumps.figures.head.units * (free * free - flow * flow)
}

spec fn pumps_give(design: Design, flow: Flow) -> Bool {
  (any part in design.parts { is_lifting(part) })
    and every at, part in design.parts { not is_lifting(part) or can_lift(design, at, flow) }
}

// Whether every other part falls to the next one's inlet by at least its pipe's friction.
spec fn falls_carry(design: Design, flow: Flow) -> Bool {
  every at, part in design.parts {
    is_lifting(part) or -climb_after(design, at) >= design.pipework.friction(flow)
  }
}

// The flow is the most that every pump that's on can give, and the loop runs just if the falls
// carry it.
pub proof fn runs_as_entered(design: Design) {
  spec found = design.profile()
  claim every flow: Flow {
    flow == 0 or pumps_give(design, flow) == (flow <= found.pumped_flow)
  }

  claim found.circulates() == (found.pumped_flow > 0 and falls_carry(design, found.pumped_flow))

  stations = design.parts.map(station_of)
  prove every at in 0..design.parts.size { climb_after(design, at) == rise_after(stations, at) }
  prove (any part in design.parts { is_lifting(part) })
    == (any here in stations { here.pump is not none })
  prove every flow: Flow {
    flow == 0 or pumps_give(design, flow) == (flow <= found.pumped_flow)
  } by {
    prove every at, part in design.parts {
      not is_lifting(part)
        or can_lift(design, at, flow) == can_pump(stations, at, design.pipework, flow)
    }
  }
}

// Water never runs uphill without a pump that's on, and no pump has to reach its highest lift.
pub proof fn never_runs_uphill(design: Design) {
  require design.profile().circulates()
  claim every at, part in design.parts {
    climb_after(design, at) < if is_lifting(part) { part.figures.head.units } else { 0 }
  }
}
