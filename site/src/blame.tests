// Which part the page says caps feeding.
import test_tabs { css, open_tab }
import ./rules/parts { Part }
import ./rules/samples { Sample }
import ./steps { enter, headlines, open_loop, open_sample, remove_part, status }

with test_tabs

test "a second cone passes the cap on to the next part" {
  tab = open_tab("/")
  expect tab.is_disabled("One fewer oxygen cone")
  tab.click("One more oxygen cone")
  expect headlines(tab) == ["1,760 fish", "88.0 kg a day", "High-lift pump", "177.3 m³/h"]
}

test "narrow pipes take the blame when another pump wouldn't help" {
  tab = open_tab("/")
  open_sample(tab, "Caviar raceways")
  tab.click("Pipes")
  enter(tab, "Bore mm", "200")
  tab.click("Mend the levels")
  tab.click("Parts")
  tab.click("One more low-lift pump")
  expect headlines(tab) == ["500 fish", "75.1 kg a day", "The pipes", "193.9 m³/h"]
  expect tab.has_text(css("#culprit"), "The pipes are too narrow for another pump to help.")
  expect tab.count(css(".cap-tag")) == 0

  // A fourth loses no fish. Its levels leave room for a fifth, so then the pump is rightly blamed.
  tab.click("One more low-lift pump")
  expect headlines(tab) == ["500 fish", "75.1 kg a day", "Low-lift pump", "193.9 m³/h"]
  tab.click("One more low-lift pump")
  expect headlines(tab)[0] == "511 fish"
}

test "two sets of pumps that give the same flow are both blamed" {
  var design = Sample.grow_out.design()
  design.limits.ammonia = 0.3
  design.parts.insert(4, Part(9, :high_lift_pump, -7.2, units: 2))
  tab = open_loop(design)
  expect headlines(tab)[2] == "All the pumps"
  expect tab.has_text(css("#culprit"), "It takes another pump in each set to move more water.")
}

test "a filter that uses no ammonia is blamed, and not the pump" {
  tab = open_tab("/")
  tab.click("Moving bed")
  enter(tab, "Ammonia used per pass %", "0")

  // Only the drain is left, and 36 m³ a day at 1.2 mg/L is the ammonia from 1.23 kg of feed.
  expect headlines(tab)[1..3] == ["1.2 kg a day", "Moving bed"]
  expect tab.has_text(css("#culprit"), "One more of this part wouldn't help, so check its figures.")
  expect tab.texts(css(".stage:has(.cap-tag) .name")) == ["Moving bed"]
}

test "when a filter is short of oxygen, the part that's named is one that would help" {
  tab = open_tab("/")
  tab.click("Limits")
  enter(tab, "Least filter oxygen mg/L", "6")
  tab.click("Parts")
  before = headlines(tab)
  expect tab.has_text(css("#culprit"), "The filter oxygen limit goes first.")
  tab.click("One more {before[2].lower_ascii()}")
  expect headlines(tab)[1] != before[1]
  expect before[2] == "Oxygen cone"
}

test "with no screen, the drain carries off the solids until it's switched off" {
  tab = open_tab("/")
  remove_part(tab, "Drum screen")
  tab.click("Drain and refill")
  enter(tab, "New water m³/h", "50")
  expect headlines(tab)[0] == "1,421 fish"
  tab.click("Drain and refill on")
  expect headlines(tab)[..3] == ["None", "0 g a day", "No screen"]
  expect status(tab)[1..] == [
    "Solids keep building up: there's no screen.",
    "Nitrate keeps building up: the drain and refill is off.",
  ]
}
