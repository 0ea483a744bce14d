// The verdict, the capacity and the feed cap.
import test_tabs { css, open_tab }
import ./steps { add_part, enter, headlines, open_sample, remove_part, status }

with test_tabs

test "the stated capacity passes, and one more fish doesn't" {
  tab = open_tab("/")
  tab.click("Stock")
  expect tab.is_visible("It could take 35 more fish.")
  enter(tab, "Number of fish", "1235")
  expect tab.is_visible("It's stocked to capacity.")
  expect status(tab) == ["The loop settles within every limit"]
  enter(tab, "Number of fish", "1236")
  expect status(tab)
    == ["Failing: the loop settles outside your limits", "Oxygen in the tanks is under your limit."]
}

test "overfeeding is reported as a loop that can't settle" {
  tab = open_tab("/")
  tab.click("Stock")
  enter(tab, "Daily feed, by body weight %", "2")
  expect status(tab) == [
    "Failing: the loop can't settle",
    "Oxygen runs out: the oxygen equipment can't keep up.",
    "Ammonia in the tanks is over your limit.",
  ]
  expect headlines(tab)[..2] == ["617 fish", "61.7 kg a day"]
}

test "a tight density limit sets the capacity, and leaves the feed cap alone" {
  tab = open_tab("/")
  tab.click("Limits")
  enter(tab, "Highest density kg/m³", "30")
  expect headlines(tab)[..2] == ["720 fish", "61.7 kg a day"]
  expect tab.is_visible("Set by tank space. You have 1,200.")
  expect status(tab)[1..] == ["The tanks are more crowded than your limit."]
}

test "a limit that nothing can meet leaves no capacity" {
  tab = open_tab("/")
  tab.click("Limits")
  enter(tab, "Least oxygen mg/L", "40")
  expect headlines(tab)[..2] == ["None", "0 g a day"]
}

test "the page counts no higher than a million fish, so no extra unit would help" {
  tab = open_tab("/")
  tab.click("Stock")
  enter(tab, "Weight of each kg", "0.001")
  expect tab.texts(css("#capacity dd"))
    == ["1,000,000 fish", "The page counts no higher. You have 1,200."]
  expect tab.is_visible("No single extra unit would let this loop hold more fish.")
}

test "fish that use nothing and make no waste have no feed cap" {
  tab = open_tab("/")
  tab.click("Stock")
  for field in ["Oxygen used g", "Ammonia nitrogen made g", "Solids made g"] {
    enter(tab, field, "0")
  }

  expect headlines(tab)[..3] == ["1,920 fish", "No cap", "Nothing"]
    and tab.count(css(".cap-tag")) == 0
}

test "without a drain, nitrate never settles" {
  tab = open_tab("/")
  remove_part(tab, "Drain and refill")
  expect status(tab)
    == ["Failing: the loop can't settle", "Nitrate keeps building up: there's no drain and refill."]
  expect headlines(tab)[..3] == ["None", "0 g a day", "No drain and refill"]
}

test "the troubled loop can be rescued in three steps" {
  tab = open_tab("/")
  open_sample(tab, "A loop to rescue")
  tab.click("Mend the levels")
  expect status(tab)[1..]
    == ["Oxygen in the tanks is under your limit.", "Ammonia in the tanks is over your limit."]
  tab.click("One more moving bed")
  add_part(tab, "Oxygen cone")
  expect status(tab) == ["The loop settles within every limit"]
}
