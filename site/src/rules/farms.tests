// Makes lifelike farms from generated numbers, since a design that's generated whole seldom runs.
import ./design { Design, Stock }
import ./hydraulics { Pipework }
import ./parts { Model, Part }

pub type Few = Int where 1 <= it <= 6

// `order` shuffles the parts.
pub data Pick { units: Few, variety: Few, order: u8 }

pub data Farm {
  tanks: Few,
  screen: Pick,
  filter: Pick,
  second_filter: Pick?,
  oxygen: Pick,
  exchange: Pick,
  pumps: Few,
  fish: u8,
}

pub fn Farm.design(self) -> Design {
  filters: List<Model> = [:moving_bed, :fixed_bed, :trickling_tower]
  var picks: List<(Pick, List<Model>)> = [
    (@screen, [:drum_screen, :bow_screen]),
    (@filter, filters),
    (@oxygen, [:air_basin, :oxygen_box, :oxygen_cone]),
    (@exchange, [:water_exchange]),
  ]
  if @second_filter is some(pick) { picks.push((pick, filters)) }
  picks.sort_by(((pick, _)) => pick.order)

  // Each part is a meter below the one before it, and needs no head, so the water always falls.
  var parts: List<Part> = [Part(0, :round_tank, 0, units: @tanks)]
  for (pick, models) in picks {
    var part = Part(
      u8(parts.size),
      models[pick.variety % models.size],
      parts[parts.size - 1].level - 1,
      units: pick.units,
    )
    part.figures.head = 0
    parts.push(part)
  }

  parts.push(Part(9, :high_lift_pump, -6, units: @pumps))
  Design {
    parts,
    stock: Stock { fish: 1 + Int(@fish) * 8, weight: 5, feed_rate: 1 },
    pipework: Pipework { bore: 400, loss_factor: 3 },
  }
}
