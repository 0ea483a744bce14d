// The levels that stop a loop, those that the page chooses, and the flow that they give.
import test_tabs { BrowserTab, css, open_tab }
import ./rules/design { Design }
import ./rules/parts { Part, WaterLevel }
import ./rules/samples { Sample }
import ./steps {
  add_part, drawn_levels, enter, headlines, number_in, open_loop, open_sample, remove_part, status,
}

with test_tabs

fn fish(tab: BrowserTab) -> F64 { number_in(headlines(tab)[0]) }

fn flow(tab: BrowserTab) -> F64 { number_in(headlines(tab)[3]) }

// The caviar raceways with a fixed bed and a trickling tower, at these levels after the tanks.
fn eight_stages(levels: [WaterLevel]) -> Design {
  var design = Sample.broodstock.design()
  design.parts.insert(5, Part(6, :trickling_tower, 0))
  design.parts.insert(3, Part(7, :fixed_bed, 0))
  for at, level in levels { design.parts[at + 1].level = level }

  design
}

test "a tower and a fixed bed leave the raceways nearly all the flow that they could have" {
  tab = open_tab("/")
  open_sample(tab, "Caviar raceways")
  add_part(tab, "Trickling tower")
  expect 174.8 <= flow(tab) <= 184.0 and fish(tab) >= 495.0
  add_part(tab, "Fixed bed")
  expect 145.7 <= flow(tab) <= 153.3 and fish(tab) >= 431.0
  expect status(tab) == ["The loop settles within every limit"]
    and drawn_levels(tab)[0] == "4 at 1.10 m"

  best = open_loop(eight_stages([0.87, 0.84, 0.51, 0.48, 3.86, 1.83, 1.2]))
  expect flow(best) == 153.3 and fish(best) == 451.0
}

test "poor levels open as they were saved, until Set levels mends them in one step" {
  tab = open_loop(eight_stages([0.8, 0.7, 0.3, 0.2, 4.05, 1.95, 1.25]), is_link: each(false, true))
  expect flow(tab) == 44.0 and fish(tab) == 142.0
  tab.click("Set levels")
  expect flow(tab) >= 145.7 and status(tab) == ["The loop settles within every limit"]
  tab.click("Undo")
  expect flow(tab) == 44.0
}

test "the running samples open with their own levels" {
  (title, most) = each(("Grow-out hall", 1235.0), ("Caviar raceways", 528.0), ("Nursery", 5330.0))
  tab = open_tab("/")
  open_sample(tab, title)
  expect fish(tab) == most
}

test "a second set of pumps is leveled for nearly all the flow too" {
  tab = open_tab("/")
  add_part(tab, "Low-lift pump")
  add_part(tab, "Oxygen cone")
  expect 147.0 <= flow(tab) <= 154.7
    and fish(tab) >= 1461.0
    and status(tab) == ["The loop settles within every limit"]
}

test "removing a part moves no levels, until Set levels wins the flow back" {
  tab = open_tab("/")
  open_sample(tab, "Caviar raceways")
  add_part(tab, "Trickling tower")
  remove_part(tab, "Trickling tower")
  expect drawn_levels(tab)[1..]
    == ["2 at 0.85 m", "1 at 0.80 m", "2 at 0.75 m", "2 at 3.90 m", "1 at 1.20 m"]
  expect flow(tab) == 184.0 and fish(tab) == 475.0
  tab.click("Set levels")
  expect flow(tab) == 323.3 and fish(tab) == 528.0
}

test "Set levels keeps levels under 95% of the most flow, if new ones would hold fewer fish" {
  tab = open_tab("/")
  tab.click("Pipes")
  enter(tab, "Bore mm", "500")
  tab.click("Parts")
  for _ in 0..3 { tab.click("One more high-lift pump") }

  // The most flow is 478.0 m³/h, and even falls would hold 1,303 fish.
  levels: List<Text> = [
    "4 at 1.50 m", "1 at 1.00 m", "1 at 0.70 m", "2 at 0.30 m", "5 at −0.10 m", "1 at 2.00 m",
  ]
  expect drawn_levels(tab) == levels and flow(tab) == 445.7 and fish(tab) == 1304.0
  tab.click("Set levels")
  expect drawn_levels(tab) == levels and tab.is_visible("The levels are already set.")
}

test "no levels are found if a part would have to stand above 10 m" {
  tab = open_tab("/")
  open_sample(tab, "Nursery")
  for _ in 0..2 { add_part(tab, "Trickling tower") }

  expect flow(tab) == 88.2 and fish(tab) == 9111.0
  add_part(tab, "Oxygen cone")
  levels = drawn_levels(tab)
  expect status(tab)[0] == "Failing: the water doesn't go round"
  tab.click("Mend the levels")
  expect tab.is_visible("No levels were found that work. Try a stronger pump or wider pipes.")
  expect drawn_levels(tab) == levels
}

test "a part that's set too high stops the loop until the levels are mended" {
  tab = open_tab("/")
  tab.click("Drum screen")
  enter(tab, "Water level m", "1.6")

  // Its inlet is at 1.80 m, which is 0.30 above the tanks, and friction takes 0.16.
  expect status(tab) == [
    "Failing: the water doesn't go round",
    "Water can't run uphill from the round tank to the drum screen. It needs 0.46 m more fall.",
  ]
  expect headlines(tab) == ["None", "0 g a day", "No flow", "Stopped"]
  expect tab.texts(css(".pipe.blocked")) == ["uphill"] and tab.count(css(".current")) == 0

  tab.click("Mend the levels")
  expect status(tab) == ["The loop settles within every limit"]
  expect tab.value("Water level m") == "1.10"
  tab.click("Set levels")
  expect tab.is_visible("The levels are already set.")
}

test "narrow pipes back up" {
  tab = open_tab("/")
  tab.click("Pipes")
  enter(tab, "Bore mm", "200")
  expect tab.texts(css(".pipe.blocked")) == ["backs up", "backs up", "backs up"]
}

test "a low-lift pump can't feed a cone" {
  tab = open_tab("/")
  tab.click("High-lift pump")
  tab.type("Type", "Low-lift pump")
  expect status(tab)[1..] == ["The low-lift pump can't lift water 7.10 m to the oxygen cone."]
  tab.click(each("Set levels", "Mend the levels"))
  expect tab.is_visible("No levels were found that work. Try a stronger pump or wider pipes.")
}

test "setting the levels of a working loop doesn't make it fail" {
  var design = Sample.broodstock.design()
  design.pipework.bore = 200
  design.stock.fish = 480
  design.parts[3].units = 4
  levels: List<WaterLevel> = [1.1, 0.42, -0.06, -0.54, 2.71, 1.63]
  for at, level in levels { design.parts[at].level = level }

  tab = open_loop(design)
  expect headlines(tab)[0] == "500 fish"
  tab.click("Set levels")
  expect status(tab) == ["The loop settles within every limit"]
  expect headlines(tab)[0] == "500 fish" and tab.is_visible("The levels are already set.")
}

test "levels are mended when it's a second set of pumps that's misplaced" {
  tab = open_tab("/")
  add_part(tab, "Low-lift pump")
  tab.click("High-lift pump")
  enter(tab, "Water level m", each("5", "-9.9"))
  expect status(tab)[0] == "Failing: the water doesn't go round"
  tab.click("Mend the levels")
  expect status(tab) == ["The loop settles within every limit"]
}
