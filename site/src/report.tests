import test_tabs { BrowserTab, css, open_tab }
import ./steps { enter, headlines }

with test_tabs

fn rows(tab: BrowserTab) -> List<Text> {
  List.filled_by(
    tab.count(css("tbody tr")),
    at => tab.texts(css("tbody tr:nth-child({at + 1}) > *")).join(" | "),
  )
}

// The counts of fish came from running the same loop lap by lap, in floating point.
test "the headroom table has each limit, and the fish that it allows" {
  tab = open_tab("/")
  tab.click("Limits")
  enter(tab, "Highest density kg/m³", "49")
  expect rows(tab) == [
    "Tank oxygen | 6.82 mg/L | ≥ 6.50 | Met | 1,235",
    "Filter oxygen | 5.52 mg/L | ≥ 3.00 | Met | 1,543",
    "Ammonia | 0.82 mg/L | ≤ 1.20 | Met | 1,760",
    "Solids | 7.0 mg/L | ≤ 15.00 | Met | 2,574",
    "Nitrate | 57.5 mg/L | ≤ 100.00 | Met | Never reached",
    "Density | 50.0 kg/m³ | ≤ 49 | Broken | 1,176",
  ]
  expect tab.texts(css(".tightest")) == ["1,176"]

  enter(tab, "Most solids mg/L", "5")
  expect rows(tab)[3] == "Solids | 7.0 mg/L | ≤ 5.00 | Broken | 858"
}

test "an upgrade gives the fish that it promised" {
  tab = open_tab("/")
  expect tab.texts(css(".upgrade:first-child > *"))
    == ["+525 fish", "Add one oxygen cone", "€4,200"]
  tab.click(css(".upgrade:first-child"))
  expect headlines(tab)[0] == "1,760 fish"
}

test "a loop that's stopped has no readings" {
  tab = open_tab("/")
  enter(tab, "Water level m", "0")
  expect rows(tab) == []
    and tab.is_visible("There's nothing to measure until the water goes round.")
}
