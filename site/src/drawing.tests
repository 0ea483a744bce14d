// The side view, and picking, dragging and panning in it.
import test_tabs { BrowserTab, css, open_blank_tab, open_tab, wait }
import ./steps { drawn_levels, enter, headlines, open_window }

with test_tabs

test "the side view draws each part at its level" {
  tab = open_tab("/")
  expect tab.texts(css(".stage .name")) == [
    "Round tank", "Drum screen", "Drain and refill", "Moving bed", "High-lift pump", "Oxygen cone",
  ]
  expect tab.texts(css(".stage .level"))
    == ["4 at 1.50 m", "1 at 1.00 m", "1 at 0.70 m", "2 at 0.30 m", "2 at −0.10 m", "1 at 2.00 m"]
  expect tab.texts(css(".pipe text")) == ["7.26 m of head"]
  expect tab.count(css(".pipe .current")) == 6

  // There are 168 pixels from 2.80 m down to −0.10 m, starting at 42. The first pipe falls from
  // 1.50 m to the screen's inlet at 1.20 m.
  expect tab.attribute(css("g.pipe:first-of-type .bore"), "d") == "M238 117 L294 134"
}

// These figures came from running the same loop lap by lap, in floating point.
test "each lane has the settled water that leaves each stage" {
  tab = open_tab("/")
  expect tab.texts(css(".tint-oxygen .figure")).join(" ") == "6.82 6.82 6.84 5.52 5.52 11.76"
  expect tab.texts(css(".tint-ammonia .figure")).join(" ") == "0.82 0.82 0.81 0.32 0.32 0.32"
  expect tab.texts(css(".tint-solids .figure")).join(" ") == "7.0 3.5 3.5 3.5 3.5 3.5"
  expect tab.texts(css(".tint-nitrate .figure")).join(" ") == "57.5 57.5 57.0 57.5 57.5 57.5"

  // 11.76 mg/L is 24 pixels high, so 6.82 and the limit of 6.5 are 13, and 5.52 is 11.
  expect tab.attribute(css(".tint-oxygen .area"), "d")
    == "M84 0 L84 -13 h154 L294 -13 h84 L434 -13 h84 L574 -11 h84 L714 -11 h84 L854 -24 h84 L996 -13 h154 V0"
  expect tab.attribute(css(".tint-oxygen .bound"), "d") == "M84 -13 h154"
}

test "a lane marks the stage that breaks a limit, and has no figures if it can't settle" {
  tab = open_tab("/")
  tab.click("Limits")
  enter(tab, "Least filter oxygen mg/L", "6")
  expect tab.texts(css(".lane .outside")) == ["5.52 ✕"]

  tab.click("Stock")
  enter(tab, "Number of fish", "100000")
  expect tab.texts(css(".tint-oxygen .figure, .tint-solids .figure"))
    == ["Runs out", "Never settles"]
}

test "the part that caps feeding is tagged" {
  tab = open_tab("/")
  expect tab.texts(css(".stage:has(.cap-tag) .name")) == ["Oxygen cone"]
}

test "clicking a part in the picture opens its figures" {
  tab = open_tab("/")
  tab.click("Limits")
  tab.click(css(".stage .name", text: "Moving bed"))
  expect tab.value("Water level m") == "0.30" and drawn_levels(tab)[3] == "2 at 0.30 m"
}

// Takes hold of the tanks, and pulls them down by half a meter, which is 29 of the picture's units.
fn pull_tanks_down(tab: BrowserTab) {
  picture = css("#side-view")
  tab.point_at(picture, 160.0, 140.0)
  tab.pointer_down()
  tab.point_at(picture, 160.0, 169.0)
  wait(100ms)
  expect drawn_levels(tab)[0] == "4 at 1.00 m" and tab.texts(css(".pipe.blocked")) == ["uphill"]
}

test "a part that's dragged stays where it's dropped" {
  tab = open_tab("/")
  pull_tanks_down(tab)
  tab.pointer_up()
  tab.reload()
  expect drawn_levels(tab)[0] == "4 at 1.00 m"
}

test "the scale holds still while the lowest part is dragged lower" {
  tab = open_tab("/")
  floor = tab.attribute(css(".floor"), "d")
  tab.point_at(css("#side-view"), 730.0, 230.0)
  tab.pointer_down()
  tab.point_at(css("#side-view"), 730.0, 259.0)
  expect drawn_levels(tab)[4] == "2 at −0.60 m" and tab.attribute(css(".floor"), "d") == floor
}

test "Escape puts back a part that's being dragged" {
  tab = open_tab("/")
  pull_tanks_down(tab)
  tab.press("escape")
  tab.pointer_up()
  expect drawn_levels(tab)[0] == "4 at 1.50 m"
}

test "a tap selects a part, but a finger that scrolls past doesn't" {
  tab = open_blank_tab()
  tab.add_touch_screen()
  tab.visit("/")
  tab.finger_down(css("#side-view"), 336.0, 180.0)
  tab.cancel_touch()
  expect tab.texts(css(".stage.selected .name")) == ["Round tank"]
  tab.tap(css(".stage .name", text: "Drum screen"))
  expect tab.texts(css(".stage.selected .name")) == ["Drum screen"]
}

test "on a phone, the picture opens at the tanks, at its full height and large enough to read" {
  tab = open_window(each(320, 390, 740), is_touch: true)
  (picture, frame) = (tab.bounding_box(css("#side-view")), tab.bounding_box(css(".zoomable-frame")))

  // The smallest words are 11 units high, of the 1,040 that it's wide.
  expect picture.width * 11.0 / 1040.0 >= 10.0
  expect (picture.x - frame.x).abs() < 1.0 and (picture.height - frame.height).abs() < 1.0
  expect not tab.overflows_horizontally(css("html"))
}

test "on a phone, a finger drags the picture along, and a button shows all of it" {
  tab = open_window(390, is_touch: true)
  frame = css(".zoomable-frame")
  tab.finger_down(frame, 330.0, 100.0)
  for x in [300.0, 200.0, 30.0] { tab.finger_move(frame, x, 100.0) }

  tab.finger_up()
  expect tab.bounding_box(css("#side-view")).x < -200.0
  tab.click("Show all")
  wait(1s)
  expect tab.bounding_box(css("#side-view")).width < 390.0
}

test "the whole picture shows again in a wide window" {
  tab = open_window(390, is_touch: true)
  tab.resize(1300, 900)
  wait(1s)
  (picture, frame) = (tab.bounding_box(css("#side-view")), tab.bounding_box(css(".zoomable-frame")))
  expect (picture.width - frame.width).abs() < 1.0 and (picture.height - frame.height).abs() < 1.0
}

// Presses the mouse in the middle of a part's column, and drags it by this many pixels.
fn drag_part(tab: BrowserTab, title: Str, across: F64, down: F64) {
  // The picture moves down the page if the verdict grows, so this measures from above both.
  overview = css(".overview")
  (name, edges) = (tab.bounding_box(css(".stage .name", text: title)), tab.bounding_box(overview))
  (x, y) = (name.x + name.width / 2.0 - edges.x, name.y - 100.0 - edges.y)
  tab.point_at(overview, x, y)
  tab.pointer_down()
  for share in [0.3, 0.6, 1.0] { tab.point_at(overview, x + across * share, y + down * share) }

  tab.pointer_up()
  wait(1s)
}

test "in a narrow window, a mouse drag that starts on the drain pans the picture" {
  tab = open_window(700)
  drag_part(tab, "Drain and refill", -250.0, -8.0)
  expect drawn_levels(tab)[2] == "1 at 0.70 m" and headlines(tab)[0] == "1,235 fish"
  expect tab.bounding_box(css("#side-view")).x < -200.0 and tab.is_disabled("Undo")
  tab.click(css(".stage .name", text: "Drain and refill"))
  expect tab.texts(css(".stage.selected .name")) == ["Drain and refill"]
}

test "under 900 pixels, a mouse drag does nothing but pan, wherever it starts and goes" {
  set_time_limit(120s)
  (width, shows_all) = each((420, false), (700, false), (700, true), (899, false))
  tab = open_window(width)
  tab.click("Limits")
  if shows_all { tab.click("Show all") }
  wait(1s)
  levels = drawn_levels(tab)
  expect not tab.is_visible("Click a part to edit it, or drag it up or down.")

  // Each drag to the left brings the next part into view.
  for title in tab.texts(css(".stage .name")) {
    before = tab.bounding_box(css("#side-view")).x
    drag_part(tab, title, 0.0, 40.0)
    drag_part(tab, title, if shows_all { -60.0 } else { -130.0 }, -20.0)
    expect drawn_levels(tab) == levels and tab.is_disabled("Undo")
    expect tab.texts(css(".stage.selected .name")) == ["Round tank"]
      and tab.is_visible("In the tanks")
    if title == "Round tank" {
      expect (tab.bounding_box(css("#side-view")).x < before) != shows_all
    }
  }
}

test "in a narrow window, a click picks a part even if the mouse slips a little" {
  tab = open_window(700)
  drag_part(tab, "Drum screen", 2.0, 1.0)
  expect tab.texts(css(".stage.selected .name")) == ["Drum screen"] and tab.is_disabled("Undo")
}

test "from 900 pixels, a mouse still drags a part up or down" {
  tab = open_window(each(900, 1440))
  expect tab.is_visible("Click a part to edit it, or drag it up or down.")
  drag_part(tab, "Round tank", 0.0, 29.0 * tab.bounding_box(css("#side-view")).width / 1040.0)
  expect drawn_levels(tab)[0] == "4 at 1.00 m"
}

test "the style sheets go to one column at the same width as the picture does" {
  (width, is_narrow) = each((899, true), (900, false))
  tab = open_window(width)
  expect tab.is_visible("Drag the picture sideways to follow the loop.") == is_narrow
  expect (tab.bounding_box(css(".overview")).x == 0.0) == is_narrow

  // The report's margins widen along with the picture's.
  expect tab.bounding_box(css(".tables")).x == tab.bounding_box(css(".hall")).x
}
