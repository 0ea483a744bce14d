// Steps and questions that the page tests share.
import test_tabs { BrowserTab, css, role }

pub fn enter(tab: BrowserTab, label: Str, text: Str) {
  tab.type(label, text)
  tab.press("enter")
}

// The verdict, and then each problem.
pub fn status(tab: BrowserTab) -> List<Text> { tab.texts(css(".verdict strong, .verdict li")) }

// The capacity, the feed cap, the part that sets it and the flow.
pub fn headlines(tab: BrowserTab) -> List<Text> { tab.texts(css(".summary .amount")) }

pub fn drawn_parts(tab: BrowserTab) -> Text { tab.texts(css(".stage .name")).join(", ") }

pub fn drawn_levels(tab: BrowserTab) -> List<Text> { tab.texts(css(".stage .level")) }

// Each row of the table that's showing.
pub fn rows(tab: BrowserTab) -> List<Text> {
  List.filled_by(
    tab.count(css("tbody tr")),
    at => tab.texts(css("tbody tr:nth-child({at + 1}) > *")).join(" | "),
  )
}

pub fn add_part(tab: BrowserTab, title: Str) {
  tab.click("Add a part")
  tab.click(role(:menuitem, title))
}

pub fn remove_part(tab: BrowserTab, title: Str) {
  tab.click(title)
  tab.click("Remove this part")
}

pub fn open_sample(tab: BrowserTab, title: Str) {
  tab.click("Sample loops")
  tab.click(role(:menuitem, title))
}

pub fn add_feed_row(tab: BrowserTab, from: Str, rate: Str) {
  tab.type("New row, from kg", from)
  tab.type("New row, daily feed %", rate)
  tab.click("Add the row")
}
