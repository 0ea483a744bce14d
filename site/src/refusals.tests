// An entry that's refused is never dropped without a word.
import test_tabs { BrowserTab, css, open_tab }
import ./steps { add_feed_row, enter, headlines, open_window, saved_text, status }

with test_tabs

// Each notice, without the button that dismisses it.
fn notices(tab: BrowserTab) -> List<Text> {
  tab.texts(css(".toast")).map(it => it.replace(" ×", ""))
}

fn refusal(name: Str, figure: Str) -> Text {
  "{name} must use a point for decimals. The page is still using {figure}."
}

test "a bad entry is explained, and changes nothing" {
  tab = open_tab("/")
  tab.click("Stock")
  (typed, reason) = each(
    ("0", "must be 1 to 1000000"),
    ("12.5", "must be a whole number"),
    ("many", "must be a number"),
  )
  enter(tab, "Number of fish", typed)
  expect tab.texts(css(".misfit")) == ["This {reason}. The page is still using 1200."]
  expect tab.is_visible("Your fish eat 60.0 kg a day.")

  enter(tab, "Number of fish", "1,200")
  expect tab.count(css(".misfit")) == 0 and tab.value("Number of fish") == "1200"
}

test "a refused limit is reported when the next click leaves its form" {
  tab = open_tab("/")
  tab.click("Limits")
  tab.type("Most ammonia mg/L", "0,5")
  tab.click("Stock")
  expect notices(tab) == [refusal("Most ammonia", "1.20")] and headlines(tab)[0] == "1,235 fish"
}

test "a refused figure is reported when the next click picks another part" {
  tab = open_tab("/")
  tab.click("Drum screen")
  tab.type("Most flow m³/h", "25,5")
  tab.click(css(each(".pick", ".stage .name"), text: "Moving bed"))
  expect notices(tab) == [refusal("Most flow", "250.0")] and tab.value("Most flow m³/h") == "150.0"
}

test "a good entry is taken without a notice when the next click leaves its form" {
  tab = open_tab("/")
  tab.click("Limits")
  tab.type("Most ammonia mg/L", "0.5")
  if each(false, true) { tab.click("Stock") } else { tab.click(css(".name", text: "Moving bed")) }
  expect notices(tab) == [] and headlines(tab)[0] == "733 fish"
  expect status(tab)[0] == "Failing: the loop settles outside your limits"
}

// This finds the fields on the page, so it covers any that are added later.
test "every field's refusal is reported once, and changes nothing" {
  set_time_limit(120s)
  form = each(
    "Round tank",
    "Drum screen",
    "Drain and refill",
    "Moving bed",
    "High-lift pump",
    "Oxygen cone",
    "Stock",
    "Limits",
    "Pipes",
  )
  tab = open_tab("/")
  tab.click("Stock")
  add_feed_row(tab, "6", "0.9")
  saved = saved_text(tab)
  show_form(tab, form)
  names = tab.texts(css("aside label > span:first-child"))
  expect names.size >= 2 and names.size == tab.count(css("aside label input"))
  for name in names {
    tab.click(css("aside label:has(input) > span", text: name))
    figure = tab.value(css("input:focus"))
    tab.type(css("input:focus"), "1,5")
    tab.click(if form == "Pipes" { "Limits" } else { "Pipes" })
    blank = "{name} must use a point for decimals. The page is still taking it as blank."
    expect notices(tab) == [if figure.is_empty() { blank } else { refusal(name, figure) }]
    tab.click("Dismiss")
    show_form(tab, form)
  }

  expect notices(tab) == [] and saved_text(tab) == saved
}

fn show_form(tab: BrowserTab, form: Str) {
  if form is not "Stock" | "Limits" | "Pipes" { tab.click("Parts") }
  tab.click(form)
}

test "a refusal is reported by the time that any click has taken it off the screen" {
  set_time_limit(120s)
  (form, name, unit, target, figure) = each(
    ("Drum screen", "Power", "kW", "Remove this part", "still using 0.75"),
    ("Drum screen", "Water level", "m", "Set levels", "now using 1.10"),
    ("Stock", "Row 2, from", "kg", "Remove row 1", "still using 7.000"),
    ("Stock", "Row 2, daily feed", "%", "Undo", "still using 0.90"),
    ("Stock", "Number of fish", "", "Redo", "now using 900"),
  )
  tab = open_tab("/")
  tab.click("Stock")
  for from in ["6", "7"] { add_feed_row(tab, from, "0.9") }
  enter(tab, "Number of fish", "900")
  tab.click("Undo")
  show_form(tab, form)
  tab.type("{name} {unit}".trim(), "1,5")

  // The reason pushes down the buttons under it, so it has to show before they can be aimed at.
  tab.press("tab")
  tab.click(target)
  expect tab.count(css(".misfit")) == 0
  expect notices(tab) == ["{name} must use a point for decimals. The page is {figure}."]
}

test "a refusal doesn't pass to the row that takes its row's place" {
  tab = open_tab("/")
  tab.click("Stock")
  for from in ["6", "7"] { add_feed_row(tab, from, "0.9") }

  enter(tab, "Row 1, daily feed %", "1,5")
  tab.click("Remove row 1")
  expect tab.value("Row 1, daily feed %") == "0.90" and tab.count(css(".misfit")) == 0
  expect notices(tab) == [refusal("Row 1, daily feed", "0.90")]
}

test "a refusal that's still on the screen, or has been put right, needs no notice" {
  tab = open_tab("/")
  tab.click("Limits")
  tab.type("Most ammonia mg/L", "0,5")
  tab.click("Water")
  expect tab.count(css(".misfit")) == 1 and notices(tab) == []
  tab.type("Most ammonia mg/L", each("0.5", "1.20"))
  tab.click("Stock")
  expect notices(tab) == []
}

test "in a narrow window, picking a part in the picture uses an entry or reports it" {
  set_time_limit(120s)
  (is_touch, typed) = (each(false, true), each("0,5", "0.5"))
  tab = open_window(700, is_touch: is_touch)
  tab.click("Limits")
  tab.type("Most ammonia mg/L", typed)
  screen = css(".stage .name", text: "Drum screen")
  if is_touch { tab.tap(screen) } else { tab.click(screen) }
  expect tab.value("Most flow m³/h") == "250.0"
  expect (headlines(tab)[0], notices(tab))
    == if typed == "0.5" {
      ("733 fish", [])
    } else {
      ("1,235 fish", [refusal("Most ammonia", "1.20")])
    }
}
