// The equipment that a loop is built from. Every figure is a sample, and can be edited.
import json { Json }
import ./treatment { Percent }

pub table Kind | title: Str {
  tanks        | "Tanks"
  screen       | "Screens"
  biofilter    | "Bacterial filters"
  oxygen       | "Oxygen"
  pump         | "Pumps"
  exchange     | "New water"
}

pub table Model   | kind: Kind | title: Str {
  round_tank      | :tanks     | "Round tank"
  raceway         | :tanks     | "Raceway"
  nursery_tub     | :tanks     | "Nursery tub"
  drum_screen     | :screen    | "Drum screen"
  bow_screen      | :screen    | "Bow screen"
  moving_bed      | :biofilter | "Moving bed"
  fixed_bed       | :biofilter | "Fixed bed"
  trickling_tower | :biofilter | "Trickling tower"
  air_basin       | :oxygen    | "Air basin"
  oxygen_box      | :oxygen    | "Oxygen box"
  oxygen_cone     | :oxygen    | "Oxygen cone"
  low_lift_pump   | :pump      | "Low-lift pump"
  high_lift_pump  | :pump      | "High-lift pump"
  water_exchange  | :exchange  | "Drain and refill"
}

pub Model is Json

pub type Tenths = Decimal(1)
pub type Hundredths = Decimal(2)
pub type Thousandths = Decimal(3)

pub type Units = Int where 1 <= it <= 50
pub type WaterLevel = Hundredths where -10 <= it <= 10
pub type HeadNeeded = Hundredths where 0 <= it <= 100

pub type UnitFlow = Tenths where 0.1 <= it <= 5000

pub type Volume = Tenths where 0.1 <= it <= 2000

pub type DailyRating = Hundredths where 0 <= it <= 5000

pub type OxygenLevel = Tenths where 0.1 <= it <= 60
pub type Power = Hundredths where 0 <= it <= 1000
pub type Price = Int where 0 <= it <= 10_000_000

// The figures for one unit. Each kind of part uses only some of them.
pub data Figures is Json {
  // In m³/h, the most that it takes. For a pump, it's the flow with nothing to lift.
  flow: UnitFlow = 5000,
  // In meters, how far above its level water has to arrive. For a pump, it's the highest lift.
  head: HeadNeeded = 0,
  volume: Volume = 1,
  // How much of its job it does in one pass, and the most that it does in kg a day.
  efficiency: Percent = 0,
  rating: DailyRating = 0,
  // How much of the gap to air saturation a bacterial filter's own air closes.
  aeration: Percent = 0,
  oxygen_target: OxygenLevel = 20,
  kilowatts: Power = 0,
  price: Price,
}

// One stage of the loop, whose units stand side by side and share its flow.
pub data Part is Json {
  key id: u8,
  model: Model,
  units: Units,
  level: WaterLevel,
  figures: Figures,
  // A stage that's off stays where it is, and all of the water takes its bypass.
  is_on: Bool = true,
}

pub fn Part.new(id: u8, model: Model, level: WaterLevel, units: Units = 1) -> Part {
  Part { id, model, units, level, figures: sample_figures(model) }
}

pub fn Part.is_pumping(self) -> Bool { @model.kind == :pump and @is_on }

pub table sample_figures(model: Model) -> Figures {
  :round_tank      => Figures { volume: 30, head: 0.1, price: 6500 }
  :raceway         => Figures { volume: 60, head: 0.05, price: 11_000 }
  :nursery_tub     => Figures { volume: 2.5, head: 0.1, price: 900 }
  :drum_screen     => Figures { flow: 250, head: 0.2, efficiency: 50, rating: 60, kilowatts: 0.75, price: 14_000 }
  :bow_screen      => Figures { flow: 60, head: 0.6, efficiency: 30, rating: 12, price: 2800 }
  :moving_bed      => Figures { flow: 150, head: 0.1, efficiency: 60, rating: 1.6, aeration: 40, kilowatts: 1.1, price: 9500 }
  :fixed_bed       => Figures { flow: 100, head: 0.3, efficiency: 70, rating: 1.2, price: 7000 }
  :trickling_tower => Figures { flow: 80, head: 2, efficiency: 50, rating: 0.8, aeration: 80, kilowatts: 0.25, price: 6000 }
  :air_basin       => Figures { flow: 300, head: 0.05, efficiency: 60, rating: 20, kilowatts: 1.5, price: 3500 }
  :oxygen_box      => Figures { flow: 250, head: 0.6, efficiency: 55, rating: 40, oxygen_target: 18, price: 5500 }
  :oxygen_cone     => Figures { flow: 60, head: 5, efficiency: 90, rating: 30, oxygen_target: 26, price: 4200 }
  :low_lift_pump   => Figures { flow: 220, head: 4, kilowatts: 2.2, price: 5200 }
  :high_lift_pump  => Figures { flow: 120, head: 16, kilowatts: 3, price: 3400 }
  :water_exchange  => Figures { flow: 1.5, price: 1200 }
}
