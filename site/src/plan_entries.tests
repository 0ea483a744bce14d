// The growth plan's entries under Stock.
import test_tabs { BrowserTab, css, open_tab }
import ./rules/design { Plan }
import ./steps { add_feed_row, enter, open_copied_link, saved_loop }

with test_tabs

fn open_stock() -> BrowserTab {
  tab = open_tab("/")
  tab.click("Stock")
  tab
}

fn saved_plan(tab: BrowserTab) -> Plan? { saved_loop(tab)?.plan }

test "the plan's entries are saved, shared and undone" {
  mine = open_stock()
  enter(mine, "Harvest weight kg", "9.001")
  enter(mine, "Feed conversion kg/kg", "1.25")
  enter(mine, "Losses every 30 days %", "2.5")
  enter(mine, "Thin every days", "45")
  typed = Plan { harvest_weight: 9.001, conversion: 1.25, losses: 2.5, thinning: 45 }
  expect saved_plan(mine) == typed

  expect saved_plan(open_copied_link(mine)) == typed

  mine.click("Undo")
  expect saved_plan(mine) == Plan { ..typed, thinning: none }
    and mine.value("Thin every days") == ""
}

test "thinning and the harvest weight can be taken away again" {
  tab = open_stock()
  enter(tab, "Thin every days", "30")
  enter(tab, "Thin every days", each("", " ", "never"))
  enter(tab, "Harvest weight kg", "")
  expect saved_plan(tab) == Plan {} and tab.count(css(".misfit")) == 0
  expect tab.value("Thin every days") == ""
}

test "each entry takes the ends of its range, and nothing outside it" {
  (label, under, least, most, over) = each(
    ("Harvest weight kg", "0", "0.001", "200.000", "200.001"),
    ("Feed conversion kg/kg", "0.49", "0.50", "5.00", "5.01"),
    ("Losses every 30 days %", "-0.1", "0.0", "20.0", "20.1"),
    ("Thin every days", "0", "1", "365", "366"),
  )
  tab = open_stock()
  for (taken, refused) in [(least, under), (most, over)] {
    enter(tab, label, taken)
    expect tab.count(css(".misfit")) == 0
    enter(tab, label, refused)
    expect tab.has_text(css(".misfit"), "The page is still using {taken}.")
  }
}

test "a refusal says what's still in use, and only two entries can be blank" {
  tab = open_stock()
  enter(tab, "Feed conversion kg/kg", "")
  enter(tab, "Thin every days", "400")
  expect tab.texts(css(".misfit")) == [
    "This must be a number. The page is still using 1.50.",
    "This must be 1 to 365. The page is still taking it as blank.",
  ]
}

fn saved_rows(tab: BrowserTab) -> List<Text> {
  plan = saved_plan(tab) else panic("nothing was saved")
  plan.feed_table.map(row => "{row.rate} from {row.from}")
}

test "feed rows are added, edited, removed and undone" {
  tab = open_stock()
  add_feed_row(tab, "7", "0.6")
  add_feed_row(tab, "6", "2")
  expect tab.value("New row, from kg") == ""
  enter(tab, "Row 2, from kg", "6.001")
  enter(tab, "Row 1, daily feed %", "0.7")
  expect saved_rows(tab) == ["0.70 from 7.000", "2.00 from 6.001"]

  tab.click("Remove row 1")
  expect saved_rows(tab) == ["2.00 from 6.001"] and tab.value("Row 1, from kg") == "6.001"
  tab.click("Undo")
  expect saved_rows(tab) == ["0.70 from 7.000", "2.00 from 6.001"]
}

test "a repeated weight is refused, in a new row or an old one" {
  tab = open_stock()
  add_feed_row(tab, "7", "0.6")
  add_feed_row(tab, "4", "2")
  add_feed_row(tab, "7.0", "1")
  expect tab.texts(css(".misfit")) == ["The weight is already in the table. No row was added."]

  tab.type("New row, from kg", "")
  enter(tab, "Row 1, from kg", "7")
  enter(tab, "Row 2, from kg", "7")
  expect tab.texts(css(".misfit"))
    == ["This is already in the table. The page is still using 4.000."]
  expect saved_rows(tab) == ["0.60 from 7.000", "2.00 from 4.000"]
}

test "a new row needs both of its figures" {
  tab = open_stock()
  (from, rate, reason) = each(
    ("", "1", "The weight must be a number."),
    ("7", "11", "The daily feed must be 0.01 to 10."),
  )
  add_feed_row(tab, from, rate)
  expect tab.texts(css(".misfit")) == ["{reason} No row was added."] and tab.is_disabled("Undo")
}

test "the table takes eight rows, and marks those that are ignored" {
  tab = open_stock()
  for from in 1..=8 { add_feed_row(tab, "{from}", "1") }

  expect saved_rows(tab).size == 8 and not tab.is_visible("Add the row")
  expect tab.count(css(".ignored")) == 5
  tab.click("Remove row 8")
  expect tab.is_visible("Add the row")
}
