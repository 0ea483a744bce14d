// Tries one more unit of each part that's on, to see which would let the loop hold more fish.
import ./capacity { capacity }
import ./design { Design }
import ./editing { set_units }
import ./parts { Part, Units }

pub data Upgrade { part: Part, more_fish: Int }

// The largest gain comes first.
pub fn upgrades(design: Design) -> List<Upgrade> {
  claim every upgrade in result { upgrade.part.is_on }

  now = capacity(design) else 0
  var found = List<Upgrade>()
  for at, part in design.parts {
    if not part.is_on { continue }
    units = Units.of(part.units + 1) else continue
    var larger = copy design
    set_units(edit larger, at, units)
    more_fish = (capacity(larger) else 0) - now
    if more_fish > 0 { found.push(Upgrade { part, more_fish }) }
  }

  found.sorted_by(upgrade => -upgrade.more_fish)
}
