// Switching stages off. Unless a test says otherwise, it's the grow-out hall.
import test_tabs { BrowserTab, css, open_tab }
import ./steps {
  add_part, drawn_levels, enter, headlines, open_copied_link, open_sample, rows, saved_text, status,
}

with test_tabs

fn open_with_off(title: Str) -> BrowserTab {
  tab = open_tab("/")
  tab.click("{title} on")
  tab
}

test "with the cone off, the hall holds 176 fish, and the cone is named" {
  tab = open_with_off("Oxygen cone")
  expect status(tab)
    == ["Failing: the loop can't settle", "Oxygen runs out: the oxygen cone is off."]
  expect headlines(tab) == ["176 fish", "8.8 kg a day", "Oxygen cone", "177.3 m³/h"]
  expect tab.is_visible("The tank oxygen limit goes first. This part is off.")
  expect tab.texts(css(".upgrade span")).all(offer => not offer.contains("cone"))

  tab.click("Growth")
  expect tab.texts(css("#first-failure .amount, #largest-batch .amount")) == ["Day 0", "110 fish"]
  tab.click("Stock")
  enter(tab, "Number of fish", "176")
  expect status(tab) == ["The loop settles within every limit"]
  enter(tab, "Number of fish", "177")
  expect status(tab)
    == ["Failing: the loop settles outside your limits", "Oxygen in the tanks is under your limit."]
}

test "with the screen off, all of the water goes round it with its solids" {
  tab = open_with_off("Drum screen")
  expect status(tab)[0] == "Failing: the loop settles outside your limits"
  expect headlines(tab)[0] == "43 fish"
  tab.click("Water")
  expect rows(tab)[..2]
    == ["Round tank | 6.82 | 0.82 | 416.7 | 57.5", "Drum screen | 6.82 | 0.82 | 416.7 | 57.5"]
  tab.click("Junctions")
  expect rows(tab)[2..4] == [
    "Before the drum screen | 177.3 main pipe | 177.3 bypassed",
    "After the drum screen | 177.3 bypassed | 177.3 main pipe",
  ]
}

test "with the moving bed off, there's no nitrate, and no filter to hold to its limit" {
  tab = open_with_off("Moving bed")
  expect headlines(tab)[0] == "24 fish"
  tab.click("Limits")
  enter(tab, "Least filter oxygen mg/L", "30")
  expect headlines(tab)[0] == "24 fish"
  expect rows(tab)[1] == "Filter oxygen | Filter off | ≥ 30.00 | Met | Never reached"
  expect tab.count(css(".tint-oxygen .outside")) == 0
  tab.click("Water")
  expect rows(tab)[0] == "Round tank | 9.78 | 58.33 | 7.0 | 0.0"
}

test "a filter that's off doesn't break its limit when the oxygen runs out" {
  tab = open_tab("/")
  open_sample(tab, "Nursery")
  tab.click("Trickling tower on")
  expect headlines(tab)[2] == "Trickling tower"
  expect rows(tab)[0].starts_with("Tank oxygen | Unsettled | ≥ 6.50 | Broken")
  expect rows(tab)[1] == "Filter oxygen | Filter off | ≥ 3.00 | Met | Never reached"
  tab.click("Stock")
  enter(tab, "Thin every days", "")
  tab.click("Growth")
  expect tab.is_visible("It breaks the limits on tank oxygen and ammonia.")
}

test "with the pumps off, the loop stops, and no levels can mend it" {
  tab = open_with_off("High-lift pump")
  expect status(tab)[1..] == ["Every pump is off, and water can't fall all the way round a loop."]
  expect headlines(tab) == ["None", "0 g a day", "No flow", "Stopped"]
  tab.click("Mend the levels")
  expect tab.is_visible("No levels can work until a pump is switched on.")
}

test "switching moves no levels, and switching back gives the same loop and page" {
  set_time_limit(120s)
  tab = open_tab("/")
  tab.click("One more round tank")
  (saved, levels, screen) = (saved_text(tab), drawn_levels(tab), tab.screen())
  title = each("Drum screen", "Drain and refill", "Moving bed", "High-lift pump", "Oxygen cone")
  tab.click("{title} on")
  expect drawn_levels(tab) == levels and headlines(tab)[0] != "1,235 fish"
  tab.click("{title} on")
  expect saved_text(tab) == saved and tab.screen() == screen
  expect headlines(tab)[0] == "1,235 fish"
}

test "switching moves no levels, even if others would keep the loop running" {
  tab = open_tab("/")
  add_part(tab, "Low-lift pump")
  enter(tab, "Water level m", "-1")
  levels = drawn_levels(tab)
  tab.click("Low-lift pump on")
  expect headlines(tab)[3] == "Stopped" and drawn_levels(tab) == levels
  tab.click("Mend the levels")
  expect status(tab) == ["The loop settles within every limit"]
}

test "a stage stays off when a unit is added, and each change is undone in turn" {
  tab = open_with_off("Drum screen")
  tab.click("One more drum screen")
  expect not tab.is_checked("Drum screen on") and headlines(tab)[0] == "43 fish"
  tab.click("Undo")
  expect not tab.is_checked("Drum screen on") and tab.texts(css(".units"))[1] == "1"
  tab.click("Undo")
  expect tab.is_checked("Drum screen on") and headlines(tab)[0] == "1,235 fish"
}

test "a switch is undone by key while it has the focus" {
  tab = open_with_off("Drum screen")
  tab.press_in("Drum screen on", "ctrl+z")
  expect tab.is_checked("Drum screen on")
}

test "a stage that's off can be edited, and its level and head still count" {
  tab = open_with_off("Drum screen")
  tab.click("Drum screen")
  enter(tab, "Head needed at inlet m", "0.4")
  expect tab.has_text(css(".verdict"), "to the drum screen backs up. It needs 0.06 m more fall.")
  tab.type("Type", "Bow screen")
  expect not tab.is_checked("Bow screen on") and headlines(tab)[2] == "Bow screen"
  add_part(tab, "Drum screen")
  expect tab.is_checked("Drum screen on")
}

test "a switch is saved and shared, and the tanks have none" {
  mine = open_tab("/")
  open_sample(mine, "Caviar raceways")
  expect mine.count(css("[role=switch]")) == 5 and mine.count(css(".first [role=switch]")) == 0
  mine.click("Oxygen box on")
  mine.reload()
  tab = each(mine, open_copied_link(mine))
  expect not tab.is_checked("Oxygen box on")
  expect headlines(tab)[0] == "98 fish" and headlines(tab)[3] == "301.6 m³/h"
}

test "the picture grays a stage that's off, says so, and tags it if it caps feeding" {
  tab = open_with_off("Drum screen")
  tab.click("Oxygen cone on")
  expect tab.texts(css(".stage:has(.vessel.off.still) .name")) == ["Drum screen", "Oxygen cone"]
  expect tab.texts(css(".stage:has(.off) .off-tag")) == ["Off", "Off"]
  expect tab.texts(css(".stage:has(.cap-tag) .name")) == ["Drum screen"]
  tab.click("Drum screen on")
  expect tab.texts(css(".stage:has(.off-tag) .name")) == ["Oxygen cone"]
  expect tab.texts(css(".stage:has(.cap-tag) .name")) == ["Oxygen cone"]
}

test "the equipment list and its download mark a stage that's off, with its price but no power" {
  tab = open_with_off("Drum screen")
  tab.click("Equipment")
  expect rows(tab)[1]
    == "Drum screen (off) | 1 | 250.0 m³/h, 60.00 kg of solids a day | 0.00 kW | €14,000"
  expect tab.texts(css("#totals")) == ["In all, €71,200 and 8.20 kW."]
  tab.click("One more drum screen")
  expect tab.texts(css("#totals")) == ["In all, €85,200 and 8.20 kW."]
  tab.click("Download as CSV")
  expect tab.downloads()[0].text().lines()[2]
    == `Drum screen (off),2,"250.0 m³/h, 60.00 kg of solids a day",0.00,28000`

  tab.click("Undo")
  tab.click("Drum screen on")
  expect tab.texts(css("#totals")) == ["In all, €71,200 and 8.95 kW."]
}
