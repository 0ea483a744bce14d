// The tables under the picture, apart from Growth.
import test_tabs { css, open_tab }
import ./rules/parts { Part }
import ./rules/samples { Sample }
import ./steps { enter, headlines, open_loop, open_sample, remove_part, rows }

with test_tabs

// The counts of fish came from running the same loop lap by lap, in floating point.
test "the headroom table has each limit, and the fish that it allows" {
  tab = open_tab("/")
  tab.click("Limits")
  enter(tab, "Highest density kg/m³", "49")
  expect rows(tab) == [
    "Tank oxygen | 6.82 mg/L | ≥ 6.50 | Met | 1,235",
    "Filter oxygen | 5.52 mg/L | ≥ 3.00 | Met | 1,543",
    "Ammonia | 0.82 mg/L | ≤ 1.20 | Met | 1,760",
    "Solids | 7.0 mg/L | ≤ 15.00 | Met | 2,574",
    "Nitrate | 57.5 mg/L | ≤ 100.00 | Met | Never reached",
    "Density | 50.0 kg/m³ | ≤ 49 | Broken | 1,176",
  ]
  expect tab.texts(css(".tightest")) == ["1,176"]

  // The longest bar fills 75% of its cell, and 1,176 / 2,574 of that is 34%.
  expect tab.attribute(css(".tightest .fill"), "style")?.contains("34%") == true

  enter(tab, "Most solids mg/L", "5")
  expect rows(tab)[3] == "Solids | 7.0 mg/L | ≤ 5.00 | Broken | 858"
}

test "filter oxygen is the lowest at any filter's own outlet" {
  var design = Sample.grow_out.design()
  design.parts[1] = Part(1, :fixed_bed, 1.0)
  tab = open_loop(design)

  // It's 6.20 once the fixed bed's bypass has mixed in, and 6.30 after the moving beds.
  expect rows(tab)[1].starts_with("Filter oxygen | 5.29 mg/L |")
}

test "with no filter, the limit on filter oxygen is met unless the oxygen runs out" {
  tab = open_tab("/")
  remove_part(tab, "Moving bed")
  expect headlines(tab)[0] == "24 fish" and headlines(tab)[2] == "No bacterial filter"
  expect tab.has_text(css("#culprit"), "Add that part to feed more.")
  expect rows(tab)[1].starts_with("Filter oxygen | No filter | ≥ 3.00 | Met")

  open_sample(tab, "Nursery")
  tab.click("Replace")
  remove_part(tab, "Trickling tower")
  expect rows(tab)[1].starts_with("Filter oxygen | Unsettled | ≥ 3.00 | Broken")
}

test "an upgrade gives the fish that it promised" {
  tab = open_tab("/")
  expect tab.texts(css(".upgrade:first-child > *"))
    == ["+525 fish", "Add one oxygen cone", "€4,200"]
  tab.click(css(".upgrade:first-child"))
  expect headlines(tab)[0] == "1,760 fish"
}

test "a loop that's stopped has no readings" {
  tab = open_tab("/")
  enter(tab, "Water level m", "0")
  expect rows(tab) == []
    and tab.is_visible("There's nothing to measure until the water goes round.")
}

test "the levels table says how water gets from each part to the next" {
  tab = open_tab("/")
  tab.click("Levels")
  enter(tab, "Water level m", "1.3")
  expect rows(tab) == [
    "Round tank | 1.30 m | Drum screen | Backs up, and is 0.06 m short",
    "Drum screen | 1.00 m | Drain and refill | Falls, with 0.14 m to spare",
    "Drain and refill | 0.70 m | Moving bed | Falls, with 0.14 m to spare",
    "Moving bed | 0.30 m | High-lift pump | Falls, with 0.24 m to spare",
    "High-lift pump | −0.10 m | Oxygen cone | Pumped, against 7.26 m of head",
    "Oxygen cone | 2.00 m | Round tank | Falls, with 0.44 m to spare",
  ]
  expect tab.has_text(css(".report"), "and 0.16 m of friction")
  expect tab.has_text(css(".verdict"), "to the drum screen backs up. It needs 0.06 m more fall.")
}

test "the levels table says where water would have to run uphill" {
  tab = open_tab("/")
  open_sample(tab, "A loop to rescue")
  tab.click("Levels")
  expect rows(tab)[1] == "Drum screen | 1.00 m | Moving bed | Uphill, and 0.74 m short"
}

test "the levels table and the picture say where the pumps can't lift the water" {
  tab = open_tab("/")
  tab.click("High-lift pump")
  tab.type("Type", "Low-lift pump")
  tab.click("Levels")
  expect rows(tab)[4] == "Low-lift pump | −0.10 m | Oxygen cone | Can't be lifted 7.10 m"
  expect tab.texts(css(".pipe.blocked")) == ["too high"]
}

test "each junction shows what arrives and what leaves" {
  tab = open_tab("/")
  tab.click("Junctions")
  expect rows(tab).size == 12
  expect rows(tab)[0] == "Before the round tank | 177.3 main pipe | 177.3 through it"
  expect rows(tab).filter(row => row.contains("+")) == [
    "Before the drain and refill | 177.3 main pipe | 1.5 drained + 175.8 bypassed",
    "After the drain and refill | 1.5 new water + 175.8 bypassed | 177.3 main pipe",
    "Before the oxygen cone | 177.3 main pipe | 60.0 through it + 117.3 bypassed",
    "After the oxygen cone | 60.0 through it + 117.3 bypassed | 177.3 main pipe",
  ]
}

test "the equipment list counts every unit, on the page and in its download" {
  tab = open_tab("/")
  tab.click("Equipment")
  expect rows(tab) == [
    "Round tank | 4 | 30.0 m³ | 0.00 kW | €26,000",
    "Drum screen | 1 | 250.0 m³/h, 60.00 kg of solids a day | 0.75 kW | €14,000",
    "Drain and refill | 1 | 1.5 m³/h of new water | 0.00 kW | €1,200",
    "Moving bed | 2 | 150.0 m³/h, 1.60 kg of ammonia a day | 2.20 kW | €19,000",
    "High-lift pump | 2 | 120.0 m³/h with no lift, stalls at 16.00 m | 6.00 kW | €6,800",
    "Oxygen cone | 1 | 60.0 m³/h, 30.00 kg of oxygen a day | 0.00 kW | €4,200",
  ]
  expect tab.texts(css("#totals")) == ["In all, €71,200 and 8.95 kW."]

  tab.click("Download as CSV")
  lines = tab.downloads()[0].text().lines()
  expect lines.size == 7
  expect lines[4] == `Moving bed,2,"150.0 m³/h, 1.60 kg of ammonia a day",2.20,19000`
}

test "the water table has what leaves each stage, after its bypass" {
  tab = open_tab("/")
  tab.click("Water")
  expect rows(tab)[0] == "Round tank | 6.82 | 0.82 | 7.0 | 57.5"
  expect rows(tab)[5..] == ["Oxygen cone | 11.76 | 0.32 | 3.5 | 57.5"]
}
