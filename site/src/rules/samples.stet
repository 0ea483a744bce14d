// Loops to start from.
import ./design { Design, FeedRow, Limits, Plan, Stock }
import ./hydraulics { Pipework }
import ./parts { Part }

pub table Sample | title: Str         | summary: Str {
  grow_out       | "Grow-out hall"    | "1,200 fish of 5 kg, on an oxygen cone"
  broodstock     | "Caviar raceways"  | "400 fish of 25 kg, with very little lift"
  nursery        | "Nursery"          | "4,000 fingerlings, on air alone"
  troubled       | "A loop to rescue" | "Three things are wrong. Can you mend them?"
}

const pipework = Pipework { bore: 250, loss_factor: 3 }

pub fn Sample.design(self) -> Design {
  match self {
    :grow_out => Design {
      parts: [
        Part(0, :round_tank, 1.5, units: 4),
        Part(1, :drum_screen, 1.0),
        Part(2, :water_exchange, 0.7),
        Part(3, :moving_bed, 0.3, units: 2),
        Part(4, :high_lift_pump, -0.1, units: 2),
        Part(5, :oxygen_cone, 2.0),
      ],
      stock: Stock { fish: 1200, weight: 5, feed_rate: 1 },
      pipework,
      plan: Plan { harvest_weight: 8, conversion: 1.5 },
    }
    :broodstock => Design {
      parts: [
        Part(0, :raceway, 1.1, units: 4),
        Part(1, :drum_screen, 0.7, units: 2),
        Part(2, :water_exchange, 0.5),
        Part(3, :low_lift_pump, 0.3, units: 2),
        Part(4, :moving_bed, 2.2, units: 2),
        Part(5, :oxygen_box, 1.4),
      ],
      stock: Stock { fish: 400, weight: 25, feed_rate: 0.6 },
      pipework: Pipework { ..pipework, bore: 350 },
      limits: Limits { density: 55 },
      plan: Plan {
        harvest_weight: 35,
        conversion: 2.2,
        losses: 0.3,
        thinning: 90,
        feed_table: [FeedRow { from: 30, rate: 0.4 }],
      },
    }
    :nursery => Design {
      parts: [
        Part(0, :nursery_tub, 1.2, units: 8),
        Part(1, :bow_screen, 0.4, units: 2),
        Part(2, :water_exchange, 0.2),
        Part(3, :high_lift_pump, 0),
        Part(4, :trickling_tower, 1.6),
      ],
      stock: Stock { fish: 4000, weight: 0.05, feed_rate: 3 },
      pipework,
      limits: Limits { ammonia: 0.5, solids: 10, nitrate: 50, density: 25 },
      plan: Plan {
        harvest_weight: 0.25,
        conversion: 1.1,
        losses: 3,
        thinning: 30,
        feed_table: [FeedRow { from: 0.1, rate: 2.2 }, FeedRow { from: 0.2, rate: 1.6 }],
      },
    }
    :troubled => Design {
      parts: [
        Part(0, :round_tank, 1.5, units: 4),
        Part(1, :drum_screen, 1.0),
        Part(2, :moving_bed, 1.4),
        Part(3, :water_exchange, 0.2),
        Part(4, :high_lift_pump, -0.1, units: 2),
        Part(5, :air_basin, 2.0),
      ],
      stock: Stock { fish: 1000, weight: 5, feed_rate: 1 },
      pipework,
      plan: Plan { harvest_weight: 7, conversion: 1.5, losses: 1 },
    }
  }
}

test "water goes round every sample but the troubled one" {
  sample = each(Sample.all)
  expect sample.design().profile().circulates() == (sample != :troubled)
}

test "the grow-out hall's pumps lift to the top of its cone" {
  // The lift is 2 + 5 + 0.1 m, and 0.16 m of friction. 240 × √(1 − 7.26 / 16) is 177.38.
  found = Sample.grow_out.design().profile()
  expect found.pumped_flow == 1773
  expect found.legs == [:falls(14), :falls(14), :falls(14), :falls(24), :pumped(726), :falls(24)]
}

test "1,200 fish of 5 kg eat 60 kg a day, in 120 m³" {
  design = Sample.grow_out.design()
  expect design.stock.feed_for(1200) == 60_000 and design.tank_liters() == 120_000
}
