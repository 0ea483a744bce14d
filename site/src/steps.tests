// Steps and questions that the page tests share.
import codec
import json
import test_tabs { BrowserTab, css, open_blank_tab, open_tab, role }
import ./rules/design { Design }

// Opens the page on a loop that the browser has saved, or that comes in a link.
pub fn open_loop(design: Design, is_link: Bool = false) -> BrowserTab {
  open_written(json.encode(design), is_link: is_link)
}

// The same, for a loop just as some version of the page wrote it.
pub fn open_written(written: Str, is_link: Bool = false) -> BrowserTab {
  if is_link { return open_tab("/#{codec.base64_url(written)}") }
  tab = open_tab("/")
  tab.store(:local, "design", written)
  tab.reload()
  tab
}

// Copies a link to this tab's loop, and opens it in another browser.
pub fn open_copied_link(tab: BrowserTab) -> BrowserTab {
  tab.click("Copy a link")
  link = tab.copied() else panic("nothing was copied")
  expect link.starts_with("http")
  fragment = link.cut('#').1 else panic("the link has no design")
  open_tab("/#{fragment}", browser: "friend")
}

pub fn open_window(width: Int, is_touch: Bool = false) -> BrowserTab {
  tab = open_blank_tab()
  if is_touch { tab.add_touch_screen() }
  tab.resize(width, 900)
  tab.visit("/")
  tab
}

// Changes the loop under a page that's open, as another tab would.
pub fn store_loop(tab: BrowserTab, design: Design) {
  tab.store(:local, "design", json.encode(design))
}

// The loop as the browser has saved it, which is empty until the first change.
pub fn saved_text(tab: BrowserTab) -> Text { tab.stored(:local, "design") else "" }

pub fn saved_loop(tab: BrowserTab) -> Design? { json.try_decode<Design>(saved_text(tab)) }

pub fn enter(tab: BrowserTab, label: Str, text: Str) {
  tab.type(label, text)
  tab.press("enter")
}

// The verdict, and then each problem.
pub fn status(tab: BrowserTab) -> List<Text> { tab.texts(css(".verdict strong, .verdict li")) }

// The capacity, the feed cap, the part that sets it and the flow.
pub fn headlines(tab: BrowserTab) -> List<Text> { tab.texts(css(".summary .amount")) }

pub fn drawn_parts(tab: BrowserTab) -> Text { tab.texts(css(".stage .name")).join(", ") }

pub fn drawn_levels(tab: BrowserTab) -> List<Text> { tab.texts(css(".stage .level")) }

// Each row of the table that's showing, or of one table where there are several.
pub fn rows(tab: BrowserTab, within: Str = ".report") -> List<Text> {
  List.filled_by(
    tab.count(css("{within} tbody tr")),
    at => tab.texts(css("{within} tbody tr:nth-child({at + 1}) > *")).join(" | "),
  )
}

// The first number in a text such as "1,235 fish" or "≥ 6.50".
pub fn number_in(text: Str) -> F64 {
  text.replace(",", "").words().list().filter_map(word => word.to_float()).first()
    else panic("there's no number")
}

pub fn add_part(tab: BrowserTab, title: Str) {
  tab.click("Add a part")
  tab.click(role(:menuitem, title))
}

pub fn remove_part(tab: BrowserTab, title: Str) {
  tab.click(title)
  tab.click("Remove this part")
}

pub fn open_sample(tab: BrowserTab, title: Str) {
  tab.click("Sample loops")
  tab.click(role(:menuitem, title))
}

pub fn add_feed_row(tab: BrowserTab, from: Str, rate: Str) {
  tab.type("New row, from kg", from)
  tab.type("New row, daily feed %", rate)
  tab.click("Add the row")
}
