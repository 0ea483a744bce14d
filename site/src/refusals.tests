// An entry that's refused is never dropped without a word.
import test_tabs { BrowserTab, css, open_tab }
import ./steps { headlines, status }

with test_tabs

fn notices(tab: BrowserTab) -> List<Text> { tab.texts(css(".toast")) }

fn refusal(name: Str, figure: Str) -> Text {
  "{name} must use a point for decimals. The page is still using {figure}."
}

test "a refused limit is reported when the next click leaves its form" {
  tab = open_tab("/")
  tab.click("Limits")
  tab.type("Most ammonia mg/L", "0,5")
  tab.click("Stock")
  expect notices(tab) == [refusal("Most ammonia", "1.20")] and headlines(tab)[0] == "1,235 fish"
}

test "a refused figure is reported when the next click picks another part" {
  tab = open_tab("/")
  tab.click("Drum screen")
  tab.type("Most flow m³/h", "25,5")
  tab.click(css(each(".pick", ".stage .name"), text: "Moving bed"))
  expect notices(tab) == [refusal("Most flow", "250.0")] and tab.value("Most flow m³/h") == "150.0"
}

test "a good entry is taken without a notice when the next click leaves its form" {
  tab = open_tab("/")
  tab.click("Limits")
  tab.type("Most ammonia mg/L", "0.5")
  if each(false, true) { tab.click("Stock") } else { tab.click(css(".name", text: "Moving bed")) }
  expect notices(tab) == [] and headlines(tab)[0] == "733 fish"
  expect status(tab)[0] == "Failing: the loop settles outside your limits"
}
