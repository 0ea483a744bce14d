import test_tabs { css, open_tab }
import ./rules/design { Biology, Limits, Stock }
import ./rules/hydraulics { Pipework }
import ./rules/parts { Figures, Part, WaterLevel }
import ./rules/samples { Sample }
import ./steps {
  add_part, drawn_levels, drawn_parts, enter, headlines, open_loop, open_sample, saved_loop, status,
}

with test_tabs

test "a second cone passes the cap on to the next part" {
  tab = open_tab("/")
  expect tab.is_disabled("One fewer oxygen cone")
  tab.click("One more oxygen cone")
  expect headlines(tab) == ["1,760 fish", "88.0 kg a day", "High-lift pump", "177.3 m³/h"]
}

test "a part that's set too high stops the loop until the levels are mended" {
  tab = open_tab("/")
  tab.click("Drum screen")
  enter(tab, "Water level m", "1.6")

  // Its inlet is at 1.80 m, which is 0.30 above the tanks, and friction takes 0.16.
  expect status(tab) == [
    "Failing: the water doesn't go round",
    "Water can't run uphill from the round tank to the drum screen. It needs 0.46 m more fall.",
  ]
  expect headlines(tab) == ["None", "0 g a day", "No flow", "Stopped"]
  expect tab.texts(css(".pipe.blocked")) == ["uphill"] and tab.count(css(".current")) == 0

  tab.click("Mend the levels")
  expect status(tab) == ["The loop settles within every limit"]
  expect tab.value("Water level m") == "1.10"
  tab.click("Set levels")
  expect tab.is_visible("The levels are already set.")
}

test "narrow pipes back up" {
  tab = open_tab("/")
  tab.click("Pipes")
  enter(tab, "Bore mm", "200")
  expect tab.texts(css(".pipe.blocked")) == ["backs up", "backs up", "backs up"]
}

test "a low-lift pump can't feed a cone" {
  tab = open_tab("/")
  tab.click("High-lift pump")
  tab.type("Type", "Low-lift pump")
  expect status(tab)[1..] == ["The low-lift pump can't lift water 7.10 m to the oxygen cone."]
  tab.click(each("Set levels", "Mend the levels"))
  expect tab.is_visible("No levels were found that work. Try a stronger pump or wider pipes.")
}

test "the loop stops without its pump, and runs again with a new one" {
  tab = open_tab("/")
  before = drawn_parts(tab)
  tab.click("High-lift pump")
  tab.click("Remove this part")
  expect status(tab)[1..] == ["There's no pump, and water can't fall all the way round a loop."]

  add_part(tab, "High-lift pump")
  tab.click("One more high-lift pump")
  expect drawn_parts(tab) == before

  // The new levels leave 6.57 m of head, and 240 × √(1 − 6.57 / 16) is 184.25.
  expect tab.is_visible("6.57 m of head") and headlines(tab)[3] == "184.2 m³/h"
}

test "without a drain, nitrate never settles" {
  tab = open_tab("/")
  tab.click("Drain and refill")
  tab.click("Remove this part")
  expect status(tab)
    == ["Failing: the loop can't settle", "Nitrate keeps building up: there's no drain and refill."]
  expect headlines(tab)[..3] == ["None", "0 g a day", "No drain and refill"]
}

test "a new part is selected, and the others make room for it, until the loop is full" {
  tab = open_tab("/")
  add_part(tab, "Bow screen")
  expect drawn_levels(tab)[..3] == ["4 at 1.50 m", "1 at 0.70 m", "1 at 0.30 m"]
  expect tab.is_visible("The levels were set again, so that the water still falls.")
  expect tab.value("Solids caught per pass %") == "30"

  for _ in 0..2 { add_part(tab, "Air basin") }

  expect tab.is_disabled("The loop is full")
}

test "a part can be moved along the loop" {
  tab = open_tab("/")
  tab.press_in(css(".parts li:first-child > button"), "space")
  tab.press("down")
  tab.press("space")
  expect drawn_parts(tab).starts_with("Round tank, Drain and refill, Drum screen, Moving bed")
}

test "an entry belongs to the part that it was typed for" {
  tab = open_tab("/")
  typed = each("7000", "dear")
  tab.type("Price €", typed)
  tab.click("Drum screen")
  expect tab.value("Price €") == "14000" and tab.count(css(".misfit")) == 0
  tab.click("Round tank")
  expect tab.value("Price €") == if typed == "7000" { "7000" } else { "6500" }
}

test "each field changes its own figure, and no other" {
  set_time_limit(120s)
  tab = open_tab("/")
  (screen, names) = each(
    ("Stock", "Oxygen used g|Ammonia nitrogen made g|Solids made g"),
    ("Stock", "Oxygen at air saturation mg/L|Oxygen to convert ammonia g/g"),
    ("Limits", "Least oxygen mg/L|Most ammonia mg/L|Most solids mg/L|Most nitrate mg/L"),
    ("Pipes", "Bore mm|Loss factor K"),
    ("Round tank", "Volume m³|Head needed at inlet m|Power kW|Price €"),
    ("Moving bed", "Ammonia used per pass %|Most ammonia a day kg|Aeration per pass %"),
    ("Oxygen cone", "Most flow m³/h|Oxygen it aims for mg/L"),
  )
  tab.click(screen)
  fields = names.split('|').list()
  var expected = fields.map(field => tab.value(field))
  for at, field in fields {
    expected[at] = "{expected[at].first_bytes(expected[at].size - 1)}9"
    enter(tab, field, expected[at])
    expect fields.map(it => tab.value(it)) == expected
  }
}

// The rules are proved of a design, so this checks that the design holds what was typed.
test "each label is on the figure that the rules read" {
  set_time_limit(120s)
  var expected = Sample.grow_out.design()
  expected.stock = Stock { fish: 901, weight: 4.5, feed_rate: 0.9 }
  expected.biology = Biology {
    oxygen: 301,
    ammonia: 31,
    solids: 201,
    bacteria_oxygen: 4.3,
    saturation: 8.3,
  }

  expected.limits = Limits {
    oxygen: 6.1,
    filter_oxygen: 2.1,
    ammonia: 1.1,
    solids: 14,
    nitrate: 91,
    density: 71,
  }

  expected.pipework = Pipework { bore: 300, loss_factor: 2.5 }
  expected.parts[0].figures.volume = 33
  expected.parts[2].figures.flow = 1.7
  expected.parts[3].figures = Figures {
    flow: 140,
    head: 0.12,
    efficiency: 61,
    rating: 1.5,
    aeration: 41,
    kilowatts: 1.3,
    price: 9400,
  }

  expected.parts[4].figures.flow = 110
  expected.parts[4].figures.head = 15
  expected.parts[5].figures.oxygen_target = 24

  tab = open_tab("/")
  for (screen, entries) in [
    ("Round tank", "Volume m³=33"),
    ("Drain and refill", "New water m³/h=1.7"),
    ("Moving bed", "Most flow m³/h=140|Head needed at inlet m=0.12|Power kW=1.3|Price €=9400"),
    ("Moving bed", "Ammonia used per pass %=61|Most ammonia a day kg=1.5|Aeration per pass %=41"),
    ("High-lift pump", "Flow with no lift m³/h=110|Highest lift m=15"),
    ("Oxygen cone", "Oxygen it aims for mg/L=24"),
    ("Stock", "Number of fish=901|Weight of each kg=4.5|Daily feed, by body weight %=0.9"),
    ("Stock", "Oxygen used g=301|Ammonia nitrogen made g=31|Solids made g=201"),
    ("Stock", "Oxygen at air saturation mg/L=8.3|Oxygen to convert ammonia g/g=4.3"),
    ("Limits", "Least oxygen mg/L=6.1|Least filter oxygen mg/L=2.1|Most ammonia mg/L=1.1"),
    ("Limits", "Most solids mg/L=14|Most nitrate mg/L=91|Highest density kg/m³=71"),
    ("Pipes", "Bore mm=300|Loss factor K=2.5"),
  ] {
    tab.click(screen)
    for entry in entries.split('|') {
      (label, typed) = entry.cut('=')
      enter(tab, label, typed else panic("each entry has a figure"))
    }
  }

  expect saved_loop(tab) == expected
}

test "narrow pipes take the blame when another pump wouldn't help" {
  tab = open_tab("/")
  open_sample(tab, "Caviar raceways")
  tab.click("Pipes")
  enter(tab, "Bore mm", "200")
  tab.click("Mend the levels")
  tab.click("Parts")
  tab.click("One more low-lift pump")
  expect headlines(tab) == ["500 fish", "75.1 kg a day", "The pipes", "193.9 m³/h"]
  expect tab.has_text(css("#culprit"), "The pipes are too narrow for another pump to help.")
  expect tab.count(css(".cap-tag")) == 0

  // A fourth loses no fish. Its levels leave room for a fifth, so then the pump is rightly blamed.
  tab.click("One more low-lift pump")
  expect headlines(tab) == ["500 fish", "75.1 kg a day", "Low-lift pump", "193.9 m³/h"]
  tab.click("One more low-lift pump")
  expect headlines(tab)[0] == "511 fish"
}

test "two sets of pumps that give the same flow are both blamed" {
  var design = Sample.grow_out.design()
  design.limits.ammonia = 0.3
  design.parts.insert(4, Part(9, :high_lift_pump, -7.2, units: 2))
  tab = open_loop(design)
  expect headlines(tab)[2] == "All the pumps"
  expect tab.has_text(css("#culprit"), "It takes another pump in each set to move more water.")
}

test "a filter that uses no ammonia is blamed, and not the pump" {
  tab = open_tab("/")
  tab.click("Moving bed")
  enter(tab, "Ammonia used per pass %", "0")

  // Only the drain is left, and 36 m³ a day at 1.2 mg/L is the ammonia from 1.23 kg of feed.
  expect headlines(tab)[1..3] == ["1.2 kg a day", "Moving bed"]
  expect tab.has_text(css("#culprit"), "One more of this part wouldn't help, so check its figures.")
  expect tab.texts(css(".stage:has(.cap-tag) .name")) == ["Moving bed"]
}

test "setting the levels of a working loop doesn't make it fail" {
  var design = Sample.broodstock.design()
  design.pipework.bore = 200
  design.stock.fish = 480
  design.parts[3].units = 4
  levels: List<WaterLevel> = [1.1, 0.42, -0.06, -0.54, 2.71, 1.63]
  for at, level in levels { design.parts[at].level = level }

  tab = open_loop(design)
  expect headlines(tab)[0] == "500 fish"
  tab.click("Set levels")
  expect status(tab) == ["The loop settles within every limit"]
  expect headlines(tab)[0] == "500 fish" and tab.is_visible("The levels are already set.")
}

test "levels are mended when it's a second set of pumps that's misplaced" {
  tab = open_tab("/")
  add_part(tab, "Low-lift pump")
  tab.click("High-lift pump")
  enter(tab, "Water level m", each("5", "-9.9"))
  expect status(tab)[0] == "Failing: the water doesn't go round"
  tab.click("Mend the levels")
  expect status(tab) == ["The loop settles within every limit"]
}

test "when a filter is short of oxygen, the part that's named is one that would help" {
  tab = open_tab("/")
  tab.click("Limits")
  enter(tab, "Least filter oxygen mg/L", "6")
  tab.click("Parts")
  before = headlines(tab)
  expect tab.has_text(css("#culprit"), "The filter oxygen limit goes first.")
  tab.click("One more {before[2].lower_ascii()}")
  expect headlines(tab)[1] != before[1]
  expect before[2] == "Oxygen cone"
}

const figures_replaced =
  "The figures that you entered were replaced by this type's samples. Undo brings them back."

test "changing a part's type says that it has dropped the figures that were entered" {
  tab = open_tab("/")
  enter(tab, "Volume m³", "44")
  tab.type("Type", "Raceway")
  expect tab.is_visible(figures_replaced)
  tab.click("Undo")
  expect tab.value("Volume m³") == "44.0"
}

test "a change of type warns just if a figure had been entered, whatever the part and the figure" {
  set_time_limit(120s)
  (from, to, field) = each(
    ("Round tank", "Nursery tub", "Head needed at inlet m"),
    ("Drum screen", "Bow screen", "Most solids a day kg"),
    ("Moving bed", "Fixed bed", "Aeration per pass %"),
    ("High-lift pump", "Low-lift pump", "Flow with no lift m³/h"),
    ("Oxygen cone", "Oxygen box", "Oxygen it aims for mg/L"),
  )
  entered = each(field, "Price €", "Water level m")
  tab = open_tab("/")
  tab.click(from)
  enter(tab, entered, "1")
  tab.type("Type", to)

  // A level isn't one of the type's figures.
  expect tab.is_visible(figures_replaced) == (entered != "Water level m")
}
