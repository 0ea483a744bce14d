import json
import test_tabs { BrowserTab, css, open_tab }
import ./rules/design { Design, Plan }
import ./steps { enter }

with test_tabs

fn open_stock() -> BrowserTab {
  tab = open_tab("/")
  tab.click("Stock")
  tab
}

fn saved_plan(tab: BrowserTab) -> Plan? {
  json.try_decode<Design>(try tab.stored(:local, "design"))?.plan
}

test "the plan's entries are saved, shared and undone" {
  mine = open_stock()
  enter(mine, "Harvest weight kg", "9.001")
  enter(mine, "Feed conversion kg/kg", "1.25")
  enter(mine, "Losses every 30 days %", "2.5")
  enter(mine, "Thin every days", "45")
  typed = Plan { harvest_weight: 9.001, conversion: 1.25, losses: 2.5, thinning: 45 }
  expect saved_plan(mine) == typed

  mine.click("Copy a link")
  fragment = (mine.copied() else "").cut('#').1 else panic("the link has no design")
  expect saved_plan(open_tab("/#{fragment}", browser: "friend")) == typed

  mine.click("Undo")
  expect saved_plan(mine) == Plan { ..typed, thinning: none }
    and mine.value("Thin every days") == ""
}

test "thinning and the harvest weight can be taken away again" {
  tab = open_stock()
  enter(tab, "Thin every days", "30")
  enter(tab, "Thin every days", each("", " ", "never"))
  enter(tab, "Harvest weight kg", "")
  expect saved_plan(tab) == Plan {} and tab.count(css(".misfit")) == 0
  expect tab.value("Thin every days") == ""
}

test "each entry takes the ends of its range, and nothing outside it" {
  (label, under, least, most, over) = each(
    ("Harvest weight kg", "0", "0.001", "200.000", "200.001"),
    ("Feed conversion kg/kg", "0.49", "0.50", "5.00", "5.01"),
    ("Losses every 30 days %", "-0.1", "0.0", "20.0", "20.1"),
    ("Thin every days", "0", "1", "365", "366"),
  )
  tab = open_stock()
  for (taken, refused) in [(least, under), (most, over)] {
    enter(tab, label, taken)
    expect tab.count(css(".misfit")) == 0
    enter(tab, label, refused)
    expect tab.has_text(css(".misfit"), "The page is still using {taken}.")
  }
}

test "a refusal says what's still in use, and only two entries can be blank" {
  tab = open_stock()
  enter(tab, "Feed conversion kg/kg", "")
  enter(tab, "Thin every days", "400")
  expect tab.texts(css(".misfit")) == [
    "This must be a number. The page is still using 1.50.",
    "This must be 1 to 365. The page is still taking it as blank.",
  ]
}
