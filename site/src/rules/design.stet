// Everything that the manager has entered.
import json { Json }
import ./hydraulics { Flow, Pipework, Profile, Pump, Station, max_flow, profile }
import ./junctions { Intake, Pipe, flow_into, flow_out_of, Node, is_plumbed, lay_pipes }
import ./parts { Hundredths, Kind, OxygenLevel, Part, Tenths, Thousandths }

pub const max_fish = 1_000_000
pub const max_parts = 9

pub type FishCount = Int where 1 <= it <= max_fish
pub type Weight = Thousandths where 0.001 <= it <= 200
pub type FeedRate = Hundredths where 0.01 <= it <= 10
pub type Grams = Int where 0 <= it <= 2000
pub type Ratio = Hundredths where 0 <= it <= 10

pub type WasteLimit = Hundredths where 0.01 <= it <= 1000

pub type Density = Int where 1 <= it <= 500

// Feed is in grams a day. The most is what the largest stock that can be entered would eat.
pub const max_feed = 20_000_000_000
pub type Feed = Int where 0 <= it <= max_feed

// Each fish weighs `weight` kg, and eats `feed_rate` percent of that a day.
pub data Stock { fish: FishCount, weight: Weight, feed_rate: FeedRate }

pub Stock is Json {
  version = 2
  fn upgrade(take old: StockV1) -> Stock {
    Stock {
      fish: old.fish,
      weight: Thousandths.units(old.weight.units * 10),
      feed_rate: old.feed_rate,
    }
  }
}

// A stock as it was saved when weights went to ten grams.
type WeightV1 = Hundredths where 0.01 <= it <= 200
data StockV1 { fish: FishCount, weight: WeightV1, feed_rate: FeedRate }
pub StockV1 is Json

pub const max_feed_rows = 8

pub type Conversion = Hundredths where 0.5 <= it <= 5
pub type Losses = Tenths where 0 <= it <= 20
pub type Interval = Int where 1 <= it <= 365

// From this weight on, the fish are fed at this rate.
pub data FeedRow is Json { from: Weight, rate: FeedRate }

pub type FeedTable = List<FeedRow> where is_feed_table(it)

fn is_feed_table(rows: [FeedRow]) -> Bool {
  rows.size <= max_feed_rows and rows.all(row => rows.count(other => other.from == row.from) == 1)
}

// How today's stock is to be grown on. There's no plan without a harvest weight.
pub data Plan is Json {
  harvest_weight: Weight? = none,
  // The kg of feed for each kg gained.
  conversion: Conversion = 1.5,
  // The percent of the fish that die every 30 days.
  losses: Losses = 0,
  // The days from one thinning to the next, or none for never.
  thinning: Interval? = none,
  feed_table: FeedTable = [],
}

pub data Biology is Json {
  // The grams that the fish use or give off for each kg of feed.
  oxygen: Grams = 350,
  ammonia: Grams = 35,
  solids: Grams = 250,
  // The grams of oxygen that bacteria use for each gram of ammonia.
  bacteria_oxygen: Ratio = 4.57,
  // The oxygen in water that's saturated with air, in mg/L.
  saturation: OxygenLevel = 9.1,
}

// These are in mg/L, apart from the density, which is in kg/m³.
pub data Limits is Json {
  oxygen: OxygenLevel = 6.5,
  filter_oxygen: OxygenLevel = 3,
  ammonia: WasteLimit = 1.2,
  solids: WasteLimit = 15,
  nitrate: WasteLimit = 100,
  density: Density = 80,
}

// The parts in the order that water meets them. The tanks come first, and only there. They can't be
// switched off.
pub type Loop = List<Part> where is_loop(it)

fn is_loop(parts: [Part]) -> Bool {
  1 <= parts.size <= max_parts
    and parts[0].model.kind == :tanks
    and parts[0].is_on
    and parts[1..].all(part => part.model.kind != :tanks)
    and parts.all(part => parts.count(other => other.id == part.id) == 1)
}

pub data Design {
  parts: Loop,
  stock: Stock,
  pipework: Pipework,
  biology: Biology = Biology {},
  limits: Limits = Limits {},
  plan: Plan = Plan {},
}

// Links hold a design too, and have to open as long as the browser's own copy does.
pub Design is Json { is_saved = true }

// What this many fish eat, rounded up to a gram.
pub fn Stock.feed_for(self, fish: FishCount) -> Feed {
  claim (result - 1) * 10_000 < fish * @weight.units * @feed_rate.units <= result * 10_000

  (fish * @weight.units * @feed_rate.units).ceil_div(10_000)
}

// How many fish this much feed is enough for.
pub fn Stock.fish_fed_by(self, feed: Feed) -> Int {
  claim every fish: FishCount { (fish <= result) == (@feed_for(fish) <= feed) }

  feed * 10_000 / (@weight.units * @feed_rate.units)
}

// The design as it would be if this stock had been typed in.
pub fn Design.with_stock(self, stock: Stock) -> Design { Design { ..self, stock } }

// The water in all the tanks, in liters.
pub fn Design.tank_liters(self) -> Int {
  tanks = @parts[0]
  tanks.units * tanks.figures.volume.units * 100
}

// How crowded this stock would make the tanks, in millionths of a kg/m³.
pub fn Design.density_of(self, stock: Stock) -> Int {
  (stock.fish * stock.weight.units * 1_000_000).ceil_div(@tank_liters())
}

pub fn Design.position_of(self, id: u8) -> Size? { @parts.find_where(part => part.id == id) }

pub fn Design.positions_of(self, kind: Kind) -> List<Size> {
  var found = List<Size>()
  for at, part in @parts {
    if part.model.kind == kind { found.push(at) }
  }

  found
}

pub fn Design.switched_on(self, kind: Kind) -> List<Size> {
  @positions_of(kind).filter(at => @parts[at].is_on)
}

pub fn intake_of(part: Part) -> Intake {
  is_exchange = part.model.kind == :exchange
  if not part.is_on { return Intake { rated_flow: 0, is_exchange } }
  if part.model.kind is :tanks | :pump { return Intake { rated_flow: max_flow } }
  Intake { rated_flow: part.units * part.figures.flow.units, is_exchange }
}

// A part that's off takes nothing. Otherwise tanks and pumps take the whole flow, and other parts
// no more than was entered for their units.
pub spec fn taken_by(part: Part, flow: Flow) -> Int {
  if not part.is_on {
    0
  } else if part.model.kind is :tanks | :pump {
    flow
  } else {
    min(flow, part.units * part.figures.flow.units)
  }
}

pub fn Design.pipes(self, flow: Flow) -> List<Pipe> {
  claim every node: Node {
    node is :drain | :supply or flow_into(result, node) == flow_out_of(result, node)
  }

  claim flow_into(result, :drain) == flow_out_of(result, :supply)
  claim every at, part in @parts {
    next = if at + 1 < @parts.size { at + 1 } else { 0 }
    is_plumbed(result, at, next, part.model.kind == :exchange, taken_by(part, flow), flow)
  }

  lay_pipes(@parts.map(intake_of), flow)
}

pub fn station_of(part: Part) -> Station {
  claim result.level == part.level.units
  claim (result.pump is not none) == (part.model.kind == :pump and part.is_on)
  claim match result.pump {
    some(pump) => result.head == 0
      and pump.shutoff == part.figures.head.units
      and pump.free_flow == part.units * part.figures.flow.units
    none => result.head == if part.model.kind == :pump { 0 } else { part.figures.head.units }
  }

  (level, head) = (part.level.units, part.figures.head.units)
  if part.model.kind != :pump { return Station { level, head } }

  // A pump's "head" is its highest lift, so one that's off is only a level for the water to pass.
  if not part.is_on { return Station { level } }
  Station { level, pump: Pump { free_flow: part.units * part.figures.flow.units, shutoff: head } }
}

pub fn Design.profile(self) -> Profile {
  // In a loop that runs, every part but a pump that's on stands higher than the one that it feeds.
  claim if result.circulates() {
    every at, part in @parts {
      (part.model.kind == :pump and part.is_on) or @parts[(at + 1) % @parts.size].level < part.level
    }
  }

  profile(@parts.map(station_of), @pipework)
}
