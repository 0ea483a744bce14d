// A figure is never rounded onto its limit, or past it.
import test_tabs { css, open_tab }
import ./rules/design { Design, Limits, WasteLimit }
import ./rules/parts { Part }
import ./rules/samples { Sample }
import ./steps { enter, number_in, open_loop, rows, store_loop }

with test_tabs

test "a figure that's close to its limit is shown on the right side of it" {
  tab = open_tab("/")
  tab.click("Stock")

  // These make 15,087.5 g of solids a day, and 50.423% of 4,255.2 m³ takes that out at 7.032 mg/L.
  enter(tab, "Number of fish", "1207")
  tab.click("Limits")
  enter(tab, "Most solids mg/L", "7.02")
  expect rows(tab)[3].starts_with("Solids | 7.03 mg/L | ≤ 7.02 | Broken")
  expect tab.texts(css(".lane .outside")) == ["7.03 ✕"]
}

test "a filter that's marked as short of oxygen shows the figure that's short" {
  var design = Sample.grow_out.design()
  design.parts[1] = Part(1, :fixed_bed, 1.0)
  design.limits.filter_oxygen = 6
  tab = open_loop(design)
  expect tab.texts(css(".tint-oxygen .outside")) == ["6.20 (5.29 ✕)"]
}

test "fish that eat more than the cap aren't shown as eating the same" {
  tab = open_tab("/")
  tab.click("Stock")
  enter(tab, "Number of fish", "617")
  enter(tab, "Weight of each kg", "10.01")
  expect tab.texts(css("#feed-cap dd")) == ["61.7 kg a day", "Your fish eat 61.762 kg a day."]
}

// A stock passes each of these limits on its way from 1,198 fish to 1,208.
fn hall_near_its_limits(nitrate: WasteLimit) -> Design {
  limits = Limits {
    oxygen: 6.8,
    filter_oxygen: 5.5,
    ammonia: 0.82,
    solids: 7.02,
    nitrate,
    density: 50,
  }

  Design { ..Sample.grow_out.design(), limits }
}

test "a reader who compares each figure with its limit gets the page's result" {
  set_time_limit(120s)
  var design = hall_near_its_limits(each(57.52, 57.58))
  tab = open_tab("/")
  for fish in 1198..=1208 {
    design.stock.fish = fish
    store_loop(tab, design)
    for row in rows(tab) {
      [_, now, bound, result, _] = row.split_text(" | ").list() else panic("there are five columns")
      (figure, limit) = (number_in(now), number_in(bound))
      expect (result == "Met")
        == if bound.starts_with("≥") { figure >= limit } else { figure <= limit }
      if fish is 1198 | 1208 { expect (result == "Met") == (fish == 1198) }
    }
  }
}

// With the test above, this puts each figure that has a limit on the right side of it, everywhere.
test "a figure that has a limit reads the same in Headroom, in Water and in the picture" {
  set_time_limit(120s)
  var design = hall_near_its_limits(each(57.52, 57.58))
  tab = open_tab("/")
  for fish in 1198..=1208 {
    design.stock.fish = fish
    store_loop(tab, design)
    tab.click("Headroom")
    judged = tab.texts(css("tbody tr > :nth-child(2)")).map(it => it.replace(" mg/L", ""))
    tab.click("Water")

    // These are in Headroom's order. None of the water bypasses the moving beds.
    places = [
      ("oxygen", 0, 2), ("oxygen", 3, 2), ("ammonia", 0, 3), ("solids", 0, 4), ("nitrate", 0, 5),
    ]
    for limit, (substance, at, column) in places {
      expect tab.texts(css("tbody tr > :nth-child({column})"))[at] == judged[limit]
      expect tab.texts(css(".tint-{substance} .figure"))[at].replace(" ✕", "") == judged[limit]
    }
  }
}

fn tanks_row(design: Design) -> Text {
  tab = open_loop(design)
  tab.click("Water")
  rows(tab)[0]
}

test "the water table doesn't round the tanks' oxygen up onto its limit" {
  var raceways = Sample.broodstock.design(), nursery = Sample.nursery.design()
  raceways.parts[5].is_on = false
  raceways.stock.fish = 99
  nursery.stock.fish = 5331
  expect tanks_row(raceways).starts_with("Raceway | 6.497 |")
  expect tanks_row(nursery).starts_with("Nursery tub | 6.499 |")
}

test "the water table doesn't round the tanks' ammonia down onto its limit" {
  var hall = Sample.grow_out.design()
  hall.stock.fish = 1174
  hall.limits.ammonia = 0.8
  expect tanks_row(hall).starts_with("Round tank | 7.06 | 0.8002 |")
}
