// Works out how fast the pumps drive the loop, and whether the water can fall everywhere else.
// Heights are in centimeters above the floor.
import json { Json }
import ./search { last_passing }

part proofs/hydraulics

pub const max_flow = 2_500_000
pub const max_height = 1000

// A flow is in tenths of a cubic meter an hour.
pub type Flow = Int where 0 <= it <= max_flow
pub type Height = Int where -max_height <= it <= max_height
pub type Head = Int where 0 <= it <= 10_000

// A bank of pumps gives `free_flow` with nothing to lift, and stalls at `shutoff`. Between the two,
// its lift falls with the square of the flow.
pub data Pump { free_flow: Flow, shutoff: Head }

// Water leaves a station at `level`, and has to arrive `head` above that to get through it.
pub data Station { level: Height, head: Head = 0, pump: Pump? = none }

pub const max_bore = 2000

pub type Bore = Int where 50 <= it <= max_bore
pub type LossFactor = Decimal(1) where 0.1 <= it <= 50

// Every pipe has the same bore, in millimeters, and loses `loss_factor` velocity heads.
pub data Pipework is Json { bore: Bore, loss_factor: LossFactor }

// What happens between a station and the next. Each number is a height.
pub type Leg =
  | falls(spare: Int)
  | pumped(lift: Int)
  | uphill(short_by: Int)
  | backs_up(short_by: Int)
  | stalls(lift: Int)

pub fn Leg.carries_water(self) -> Bool { self is :falls(_) | :pumped(_) }

// `pumped_flow` is what the pumps would deliver. The water only goes round if every leg carries it.
pub data Profile { pumped_flow: Flow, legs: List<Leg> }

pub fn Profile.circulates(self) -> Bool {
  @pumped_flow > 0 and @legs.all(leg => leg.carries_water())
}

// The head that one pipe loses, rounded up. This is K·v²/2g, with the units folded into 638.
pub fn Pipework.friction(self, flow: Flow) -> Int {
  claim result >= 0 and (result > 0) == (flow > 0)

  // The speed is 1000·flow / (9π·bore²) m/s, and π is taken as 3.1415 and 2g as 19.62. The loss is
  // never understated, and is overstated by less than a centimeter and a thousandth.
  spec above = @loss_factor.units * (flow * flow) * 1000 * (1000 * 10_000) * (1000 * 10_000)
  spec below = 1962 * (9 * 31_415) * (9 * 31_415) * (@bore * @bore * (@bore * @bore))
  claim result * below >= above and (result - 1) * below * 1000 < above * 1001

  area = @bore * @bore
  (638 * @loss_factor.units * (flow * flow)).ceil_div(area * area)
}

fn Pump.delivers(self, flow: Flow, lift: Int) -> Bool {
  claim flow == 0 or result == is_under_curve(self, flow, lift)

  if flow > @free_flow or lift > @shutoff { return false }
  full = @free_flow * @free_flow
  lift <= 0 or lift * full <= @shutoff * (full - flow * flow)
}

// The most that the pumps can lift this flow, or none if it's more than they give with no lift.
pub fn Pump.lift_at(self, flow: Flow) -> Int? {
  require flow >= 1
  claim every lift: Int {
    is_under_curve(self, flow, lift) == (result is some(most) and lift <= most)
  }

  if flow > @free_flow { return none }
  full = @free_flow * @free_flow
  @shutoff * (full - flow * flow) / full
}

// How far the next station's inlet is above this one's water. The last station feeds the first.
pub fn rise_after(stations: [Station], at: Size) -> Int {
  require at < stations.size

  next = stations[if at + 1 < stations.size { at + 1 } else { 0 }]
  next.level + next.head - stations[at].level
}

fn leg_after(stations: [Station], at: Size, pipework: Pipework, flow: Flow) -> Leg {
  require at < stations.size

  rise = rise_after(stations, at)
  lift = rise + pipework.friction(flow)
  if stations[at].pump is some(pump) {
    return if pump.delivers(1, rise + pipework.friction(1)) { :pumped(lift) } else { :stalls(lift) }
  }

  if rise > 0 { :uphill(lift) } else if lift > 0 { :backs_up(lift) } else { :falls(-lift) }
}

// Whether a station has pumps, and their curve reaches the next inlet at this flow.
pub spec fn can_pump(stations: [Station], at: Size, pipework: Pipework, flow: Flow) -> Bool {
  require at < stations.size

  stations[at].pump is some(pump)
    and is_under_curve(pump, flow, rise_after(stations, at) + pipework.friction(flow))
}

spec fn is_under_curve(pump: Pump, flow: Flow, lift: Int) -> Bool {
  full = pump.free_flow * pump.free_flow
  flow <= pump.free_flow and lift * full <= pump.shutoff * (full - flow * flow)
}

// The flow that the pumps at one station could deliver, or none if it has no pumps.
pub fn reach(stations: [Station], at: Size, pipework: Pipework) -> Flow? {
  require at < stations.size
  claim (result is none) == (stations[at].pump is none)
  claim if result is some(most) {
    every flow: Flow {
      flow == 0 or can_pump(stations, at, pipework, flow) == (flow <= most)
    }
  }

  pump = try stations[at].pump
  rise = rise_after(stations, at)
  found: Flow =
    last_passing(0, pump.free_flow, flow => pump.delivers(flow, rise + pipework.friction(flow)))
  prove every flow: Flow {
    flow == 0 or can_pump(stations, at, pipework, flow) == (flow <= found)
  } by {
    if flow <= found {
      less_is_easier(pump, pipework, rise, flow, found)
    } else {
      less_is_easier(pump, pipework, rise, found + 1, flow)
    }
  }

  found
}

// The weakest pumps set the flow, and any others are throttled to match.
pub fn profile(stations: [Station], pipework: Pipework) -> Profile {
  claim result.legs.size == stations.size

  // Water never runs uphill without a pump, or higher than its pump can lift.
  claim if result.circulates() {
    every at, here in stations {
      next = stations[(at + 1) % stations.size]
      next.level + next.head < here.level + (here.pump?.shutoff else 0)
    }
  }

  // The flow is the most that every pump can give.
  claim every flow: Flow {
    flow == 0
      or (flow <= result.pumped_flow)
        == ((any here in stations { here.pump is not none }) and every at, here in stations {
          here.pump is none or can_pump(stations, at, pipework, flow)
        })
  }

  // It goes round just if every fall covers the next head and the friction at that flow.
  claim result.circulates()
    == (result.pumped_flow > 0 and every at, here in stations {
      here.pump is not none or rise_after(stations, at) + pipework.friction(result.pumped_flow) <= 0
    })

  reaches = List.filled_by(stations.size, at => reach(stations, at, pipework))
  flow = reaches.filter_map(it => it).min() else 0
  legs = List.filled_by(stations.size, at => leg_after(stations, at, pipework, flow))
  Profile { pumped_flow: flow, legs }
}
