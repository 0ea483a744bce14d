// A loop that's replaced can be brought back, whatever other tabs do.
import codec
import json
import test_tabs { BrowserTab, css, open_tab }
import ./rules/samples { Sample }
import ./steps { enter, headlines }

with test_tabs

fn link_to(sample: Sample) -> Text { "/#{codec.base64_url(json.encode(sample.design()))}" }

test "a replaced loop comes back after another tab's change, and Redo restores that change" {
  first = open_tab("/")
  first.click("One more oxygen cone")
  first.click("Stock")
  enter(first, "Number of fish", "1111")
  expect headlines(first)[0] == "1,760 fish"
  second = open_tab(link_to(:broodstock))
  second.click("Replace")
  first.click("Parts")
  first.click("Drum screen on")
  expect headlines(second)[0] == "14 fish"

  for _ in 0..2 { second.click("Undo") }

  for tab in [first, second] {
    expect headlines(tab)[0] == "1,760 fish" and tab.texts(css(".units"))[5] == "2"
    expect tab.is_visible("Set by the feed cap. You have 1,111.")
  }

  for _ in 0..2 { second.click("Redo") }

  for tab in [first, second] {
    expect headlines(tab)[0] == "14 fish" and not tab.is_checked("Drum screen on")
  }
}
