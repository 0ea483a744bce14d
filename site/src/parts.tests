// Adding, removing, moving and swapping parts.
import test_tabs { css, open_tab }
import ./steps { add_part, drawn_levels, drawn_parts, enter, headlines, remove_part, status }

with test_tabs

test "the loop stops without its pump, and runs again with a new one" {
  tab = open_tab("/")
  before = drawn_parts(tab)
  remove_part(tab, "High-lift pump")
  expect status(tab)[1..] == ["There's no pump, and water can't fall all the way round a loop."]

  add_part(tab, "High-lift pump")
  tab.click("One more high-lift pump")
  expect drawn_parts(tab) == before

  // The new levels leave 6.57 m of head, and 240 × √(1 − 6.57 / 16) is 184.25.
  expect tab.is_visible("6.57 m of head") and headlines(tab)[3] == "184.2 m³/h"
}

test "a new part is selected, and the others make room for it, until the loop is full" {
  tab = open_tab("/")
  add_part(tab, "Bow screen")
  expect drawn_levels(tab)[..3] == ["4 at 1.50 m", "1 at 0.70 m", "1 at 0.30 m"]
  expect tab.is_visible("The levels were set again, so that the water still falls.")
  expect tab.value("Solids caught per pass %") == "30"

  for _ in 0..2 { add_part(tab, "Air basin") }

  expect tab.is_disabled("The loop is full")
}

test "a part can be moved along the loop" {
  tab = open_tab("/")
  tab.press_in(css(".parts li:first-child > button"), "space")
  tab.press("down")
  tab.press("space")
  expect drawn_parts(tab).starts_with("Round tank, Drain and refill, Drum screen, Moving bed")
}

const figures_replaced =
  "The figures that you entered were replaced by this type's samples. Undo brings them back."

test "changing a part's type says that it has dropped the figures that were entered" {
  tab = open_tab("/")
  enter(tab, "Volume m³", "44")
  tab.type("Type", "Raceway")
  expect tab.is_visible(figures_replaced)
  tab.click("Undo")
  expect tab.value("Volume m³") == "44.0"
}

test "a change of type warns just if a figure had been entered, whatever the part and the figure" {
  set_time_limit(120s)
  (from, to, field) = each(
    ("Round tank", "Nursery tub", "Head needed at inlet m"),
    ("Drum screen", "Bow screen", "Most solids a day kg"),
    ("Moving bed", "Fixed bed", "Aeration per pass %"),
    ("High-lift pump", "Low-lift pump", "Flow with no lift m³/h"),
    ("Oxygen cone", "Oxygen box", "Oxygen it aims for mg/L"),
  )
  entered = each(field, "Price €", "Water level m")
  tab = open_tab("/")
  tab.click(from)
  enter(tab, entered, "1")
  tab.type("Type", to)

  // A level isn't one of the type's figures.
  expect tab.is_visible(figures_replaced) == (entered != "Water level m")
}
