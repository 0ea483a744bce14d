import ./farms { awkward_farm, switched_farm }
import ./limits { meets_limits }

test "each upgrade gives the fish that it promises, the best is first, and none is missed" (
  seed: u32,
) {
  set_time_limit(120s)
  design = each(awkward_farm(seed), switched_farm(seed))
  (now, found) = (capacity(design) else 0, upgrades(design))
  for at, part in design.parts {
    var larger = copy design
    set_units(edit larger, at, part.units + 1)
    gain = found.first_where(it => it.part == part)?.more_fish else 0
    expect not meets_limits(larger, now + gain + 1)
    if gain > 0 { expect meets_limits(larger, now + gain) }
  }

  for at, upgrade in found {
    expect upgrade.part.is_on
    expect upgrade.more_fish > 0 and (at == 0 or upgrade.more_fish <= found[at - 1].more_fish)
  }
}
