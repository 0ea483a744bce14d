// The Growth tab. Unless a test says otherwise, it's the grow-out hall, whose plan is to harvest at
// 8 kg with a conversion of 1.5.
import test_tabs { BrowserTab, css, open_tab }
import ./steps { add_feed_row, enter, headlines, open_sample, rows, status }

with test_tabs

fn open_growth() -> BrowserTab {
  tab = open_tab("/")
  tab.click("Stock")
  tab.click("Growth")
  tab
}

fn harvest(tab: BrowserTab) -> List<Text> { tab.texts(css("#harvest dd")) }

fn first_failure(tab: BrowserTab) -> List<Text> { tab.texts(css("#first-failure dd")) }

fn largest_batch(tab: BrowserTab) -> Text { tab.texts(css("#largest-batch .amount")).join("") }

fn warning(tab: BrowserTab) -> List<Text> { tab.texts(css(".verdict .outgrown")) }

test "a good verdict gives the first failing day, and the tab says what it breaks" {
  tab = open_growth()
  expect status(tab) == ["The loop settles within every limit"]
    and headlines(tab)[0] == "1,235 fish"
  expect warning(tab) == ["As the fish grow, day 5 is the first to fail."]
  expect first_failure(tab) == [
    "Day 5",
    "It breaks the limit on tank oxygen.",
    "That's with 1,200 fish of 5.169 kg, fed 1.00%.",
  ]
  expect harvest(tab)[..2] == ["Day 71", "1,200 fish and 9,600 kg, after 5,425.752 kg of feed."]
  expect largest_batch(tab) == "771 fish"
}

test "a good verdict gives the first thinning that takes fish" {
  tab = open_tab("/")
  (sample, verdict) = each(
    (
      "Nursery",
      "It could take 1,330 more fish. The plan's first thinning takes 1,281 fish on day 0.",
    ),
    (
      "Caviar raceways",
      "It could take 128 more fish. The plan's first thinning takes 18 fish on day 90.",
    ),
    ("Grow-out hall", "It could take 35 more fish. As the fish grow, day 5 is the first to fail."),
  )
  open_sample(tab, sample)
  expect tab.texts(css(".verdict p")) == [verdict]
}

test "the verdict gives no thinning if it's bad, or if none takes any fish" {
  tab = open_growth()
  enter(tab, "Thin every days", "30")
  expect tab.count(css(".verdict .thinned")) == 1
  enter(tab, "Number of fish", each("1236", "771"))
  expect tab.count(css(".verdict .thinned")) == 0
}

test "the largest batch is stocked by its button, and one undo takes that back" {
  tab = open_growth()
  tab.click("Stock 771 fish")
  expect tab.value("Number of fish") == "771"
  expect first_failure(tab)[0] == "None" and warning(tab).is_empty()
  tab.click("Undo")
  expect tab.value("Number of fish") == "1200" and tab.is_disabled("Undo")
  enter(tab, "Number of fish", "772")
  expect first_failure(tab)[0] == "Day 71"
}

test "the feed table changes the harvest and the largest batch" {
  tab = open_growth()
  enter(tab, "Number of fish", "1000")
  add_feed_row(tab, "7", "0.6")
  add_feed_row(tab, "4", "2")
  expect harvest(tab)[0] == "Day 84" and first_failure(tab)[0] == "Day 32"
  expect largest_batch(tab) == "885 fish"
}

test "losses come off the harvest" {
  tab = open_growth()
  enter(tab, "Number of fish", "1000")
  enter(tab, "Losses every 30 days %", "2")
  expect harvest(tab)[1..]
    == ["961 fish and 7,688 kg, after 4,448.041 kg of feed.", "On the way, 39 lost and 0 thinned."]
  expect first_failure(tab)[0] == "Day 35" and largest_batch(tab) == "802 fish"
}

test "a day can fail on density alone" {
  tab = open_growth()
  enter(tab, "Number of fish", "1000")
  enter(tab, "Daily feed, by body weight %", "0.4")
  enter(tab, "Harvest weight kg", "12")
  expect first_failure(tab) == [
    "Day 245",
    "It breaks the limit on density.",
    "That's with 1,000 fish of 9.602 kg, fed 0.40%.",
  ]
  expect harvest(tab)[0] == "Day 329" and largest_batch(tab) == "800 fish"
}

test "every broken limit is named, and a bad verdict stays about today" {
  tab = open_growth()
  enter(tab, "Number of fish", "2000")
  expect first_failure(tab)[..2]
    == ["Day 0", "It breaks the limits on tank oxygen, filter oxygen, ammonia and density."]
  expect warning(tab).is_empty()

  // Thinning mends day 0, but the fish haven't been taken out yet.
  enter(tab, "Thin every days", "30")
  expect first_failure(tab)[0] == "None" and status(tab)[0].starts_with("Failing")
}

test "fry in the nursery fail only on harvest day" {
  tab = open_growth()
  open_sample(tab, "Nursery")
  for (label, typed) in [
    ("Weight of each kg", "0.003"),
    ("Daily feed, by body weight %", "5"),
    ("Harvest weight kg", "0.1"),
    ("Feed conversion kg/kg", "1"),
    ("Losses every 30 days %", "0"),
    ("Thin every days", ""),
    ("Row 1, from kg", "0.02"),
    ("Row 1, daily feed %", "3"),
    ("Row 2, from kg", "0.05"),
    ("Row 2, daily feed %", "2"),
  ] {
    enter(tab, label, typed)
  }

  expect first_failure(tab)[..2] == ["Day 106", "It breaks the limit on tank oxygen."]
  expect harvest(tab)[0] == "Day 106" and largest_batch(tab) == "3,997 fish"
}

test "a loop whose water doesn't go round fails on day 0, and has no batch" {
  tab = open_growth()
  enter(tab, "Thin every days", "30")
  tab.click("Parts")
  tab.click("High-lift pump")
  enter(tab, "Water level m", "1")
  expect first_failure(tab)[..2] == ["Day 0", "The water doesn't go round."]
  expect harvest(tab)[2] == "On the way, 0 lost and 0 thinned."
  expect largest_batch(tab) == "None" and tab.count(css("#largest-batch button")) == 0
}

test "each way to have no plan has its own reason" {
  tab = open_growth()
  (label, typed, reason) = each(
    ("Harvest weight kg", "5", "the harvest weight isn't above today's weight"),
    (
      "Daily feed, by body weight %",
      "0.01",
      "the fish don't reach the harvest weight by day 3,650",
    ),
  )
  enter(tab, label, typed)
  expect tab.texts(css(".report .empty")) == ["There's no plan, because {reason}."]
  expect harvest(tab).is_empty() and warning(tab).is_empty()
}

test "the table has every 30th day and the harvest" {
  tab = open_growth()
  expect rows(tab, within: ".months") == [
    "Day 0 | 1,200 | 5.000 kg | 60.000 kg | 50.0 kg/m³ | Safe",
    "Day 30 | 1,200 | 6.103 kg | 73.236 kg | 61.0 kg/m³ | Fails",
    "Day 60 | 1,200 | 7.450 kg | 89.400 kg | 74.5 kg/m³ | Fails",
    "Day 71, harvest | 1,200 | 8.000 kg | 96.000 kg | 80.0 kg/m³ | Fails",
  ]

  enter(tab, "Harvest weight kg", "7.45")
  expect rows(tab, within: ".months").map(row => row.cut('|').0.trim())
    == ["Day 0", "Day 30", "Day 60, harvest"]
}

test "each thinning that takes fish is listed" {
  tab = open_growth()
  enter(tab, "Losses every 30 days %", "2")
  enter(tab, "Thin every days", "30")
  expect rows(tab, within: ".thinnings")
    == ["0 | 182 | 5.000 kg", "30 | 164 | 6.103 kg", "60 | 47 | 7.450 kg"]
  expect rows(tab, within: ".months")[1]
    == "Day 30 | 834 | 6.103 kg | 50.900 kg | 42.4 kg/m³ | Safe"
  expect harvest(tab)[1..] == [
    "771 fish and 6,168 kg, after 4,021.993 kg of feed.",
    "On the way, 36 lost and 393 thinned.",
  ]
  expect first_failure(tab)[0] == "None" and largest_batch(tab) == "802 fish"

  enter(tab, "Number of fish", "830")
  expect rows(tab, within: ".thinnings") == ["60 | 27 | 7.450 kg"]
  enter(tab, "Number of fish", "802")
  expect tab.is_visible("No thinning takes any fish.")
}

test "a ten-year plan's rows can all be reached" {
  tab = open_growth()
  enter(tab, "Daily feed, by body weight %", "0.02")
  enter(tab, "Harvest weight kg", "8.1")
  expect harvest(tab)[0] == "Day 3,616" and rows(tab, within: ".months").size == 25
  tab.click("Page 5")
  expect rows(tab, within: ".months").last()?.starts_with("Day 3,616, harvest | 1,200 | 8.100 kg")
    == true
}

test "the chart draws each day's feed and density against their limits" {
  tab = open_growth()
  enter(tab, "Harvest weight kg", "5.2")

  // The fish weigh 5.000, 5.034, 5.067, 5.101, 5.135, 5.169 and 5.200 kg. The line is 400 high at
  // the last day's 62.4 kg of feed, and at the limit of 80 kg/m³.
  expect tab.attribute(css("#feed-chart .amounts"), "d")
    == "M0 -384 H1 V-387 H2 V-389 H3 V-392 H4 V-395 H5 V-397 H6 V-400 H7"
  expect tab.attribute(css("#feed-chart .bound"), "d") == "M0 -395 H7"
  expect tab.attribute(css("#density-chart .amounts"), "d")
    == "M0 -250 H1 V-251 H2 V-253 H3 V-255 H4 V-256 H5 V-258 H6 V-260 H7"
  expect tab.attribute(css("#density-chart .bound"), "d") == "M0 -400 H7"
  expect tab.texts(css(".plot figcaption span")) == [
    "Daily feed, up to 62.400 kg",
    "Feed cap, 61.758 kg",
    "Density, up to 52.0 kg/m³",
    "Your limit, 80 kg/m³",
  ]
}

test "each chart has a scale up its side, whose marks are level with the amounts" {
  tab = open_growth()
  expect tab.texts(css("#feed-chart .scale small")).join(", ") == "0 kg, 20 kg, 40 kg, 60 kg, 80 kg"
  expect tab.texts(css("#density-chart .scale small")).join(", ")
    == "0 kg/m³, 20 kg/m³, 40 kg/m³, 60 kg/m³, 80 kg/m³"

  // The highest feed of 96 kg is drawn 400 high, so 20 kg is 83.
  expect tab.attribute(css("#feed-chart .rules"), "d")
    == "M0 0 H72 M0 -83 H72 M0 -166 H72 M0 -250 H72 M0 -333 H72"
  label = tab.bounding_box(css("#density-chart .scale small:last-child"))
  chart = tab.bounding_box(css("#density-chart svg"))
  expect (label.y + label.height / 2.0 - (chart.y + chart.height * 40.0 / 440.0)).abs() < 1.5
}

test "a scale goes down to grams when there's little feed" {
  tab = open_tab("/")
  tab.click("Drain and refill on")
  tab.click("Stock")
  enter(tab, "Number of fish", "1")
  tab.click("Growth")
  expect tab.texts(css("#feed-chart .scale small")).join(", ")
    == "0 kg, 0.02 kg, 0.04 kg, 0.06 kg, 0.08 kg"
}

// A band runs from the start of its first day to the end of its last.
fn shading(tab: BrowserTab) -> List<Text> {
  ["feed-chart", "density-chart"].map(
    chart => tab.attribute(css("#{chart} .failing"), "d") else panic("each chart has a path")
  )
}

test "each chart is shaded only where it's over its own bound" {
  // The density is exactly at its limit on day 71.
  tab = open_growth()
  expect shading(tab) == ["M5 0 V-440 H72 V0 Z", ""]

  enter(tab, "Number of fish", "1000")
  enter(tab, "Daily feed, by body weight %", "0.4")
  enter(tab, "Harvest weight kg", "12")
  expect shading(tab) == ["", "M245 0 V-440 H330 V0 Z"]
  expect tab.texts(css(".failing-days")) == ["Failing days: 245 to 329"]
}

test "with no flow, any feed is over the cap" {
  tab = open_tab("/")
  tab.click("High-lift pump on")
  tab.click("Growth")
  expect shading(tab) == ["M0 0 V-440 H72 V0 Z", ""]
}

test "the chart marks just the days that fail" {
  tab = open_growth()
  expect tab.texts(css(".failing-days")) == ["Failing days: 5 to 71"]
  enter(tab, "Number of fish", "772")
  expect tab.texts(css(".failing-days")) == ["Failing days: 71"]

  enter(tab, "Number of fish", "1000")
  add_feed_row(tab, "7", "0.6")
  expect tab.texts(css(".failing-days")) == ["Failing days: 32 to 50"]
  expect shading(tab) == ["M32 0 V-440 H51 V0 Z", ""]

  tab.click("Stock 885 fish")
  expect tab.count(css(".failing-days")) == 0
    and tab.attribute(css("#feed-chart .failing"), "d") == ""
}

test "the chart draws no feed cap if there's none" {
  tab = open_growth()
  for field in ["Oxygen used g", "Ammonia nitrogen made g", "Solids made g"] {
    enter(tab, field, "0")
  }

  expect tab.count(css("#feed-chart .bound")) == 0 and tab.is_visible("No feed cap")
}

test "the Growth tab and the plan's entries fit a phone" {
  tab = open_growth()
  open_sample(tab, "Nursery")
  tab.resize(360, 740)
  expect not tab.overflows_horizontally(css("html"))
}

test "the tab answers for the longest and heaviest plan that it accepts" {
  set_time_limit(120s)
  tab = open_growth()
  for (label, typed) in [
    ("Number of fish", "1000000"),
    ("Weight of each kg", "0.1"),
    ("Daily feed, by body weight %", "0.32"),
    ("Harvest weight kg", "200"),
  ] {
    enter(tab, label, typed)
  }

  expect harvest(tab)[0] == "Day 3,566"
    and harvest(tab)[1].starts_with("1,000,000 fish and 200,000,000 kg")
  enter(tab, "Thin every days", "1")

  // The tanks hold 9,600 kg.
  expect harvest(tab)[1].starts_with("48 fish and 9,600 kg") and first_failure(tab)[0] == "None"
  expect rows(tab, within: ".thinnings")[0] == "0 | 904,000 | 0.100 kg"
    and rows(tab, within: ".thinnings").size == 25
}
