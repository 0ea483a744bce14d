import test_tabs { css, open_tab }
import ./rules/design { Biology, Stock }
import ./rules/hydraulics { Pipework }
import ./rules/parts { Figures }
import ./rules/samples { Sample }
import ./steps { enter, headlines, open_loop, remove_part, status }

with test_tabs

test "the page opens on a loop that works" {
  tab = open_tab("/")
  expect status(tab) == ["The loop settles within every limit"]
  expect headlines(tab) == ["1,235 fish", "61.7 kg a day", "Oxygen cone", "177.3 m³/h"]
  expect tab.texts(css(".summary .muted")) == [
    "Set by the feed cap. You have 1,200.",
    "Your fish eat 60.0 kg a day.",
    "The tank oxygen limit goes first. Too little of the flow goes through this part.",
    "The tanks turn over every 41 min.",
  ]
}

test "the stated capacity passes, and one more fish doesn't" {
  tab = open_tab("/")
  tab.click("Stock")
  expect tab.is_visible("It could take 35 more fish.")
  enter(tab, "Number of fish", "1235")
  expect tab.is_visible("It's stocked to capacity.")
  expect status(tab) == ["The loop settles within every limit"]
  enter(tab, "Number of fish", "1236")
  expect status(tab)
    == ["Failing: the loop settles outside your limits", "Oxygen in the tanks is under your limit."]
}

test "overfeeding is reported as a loop that can't settle" {
  tab = open_tab("/")
  tab.click("Stock")
  enter(tab, "Daily feed, by body weight %", "2")
  expect status(tab) == [
    "Failing: the loop can't settle",
    "Oxygen runs out: the oxygen equipment can't keep up.",
    "Ammonia in the tanks is over your limit.",
  ]
  expect headlines(tab)[..2] == ["617 fish", "61.7 kg a day"]
}

test "a tight density limit sets the capacity, and leaves the feed cap alone" {
  tab = open_tab("/")
  tab.click("Limits")
  enter(tab, "Highest density kg/m³", "30")
  expect headlines(tab)[..2] == ["720 fish", "61.7 kg a day"]
  expect tab.is_visible("Set by tank space. You have 1,200.")
  expect status(tab)[1..] == ["The tanks are more crowded than your limit."]
}

test "a limit that nothing can meet leaves no capacity" {
  tab = open_tab("/")
  tab.click("Limits")
  enter(tab, "Least oxygen mg/L", "40")
  expect headlines(tab)[..2] == ["None", "0 g a day"]
}

test "a bad entry is explained, and changes nothing" {
  tab = open_tab("/")
  tab.click("Stock")
  (typed, reason) = each(
    ("0", "must be 1 to 1000000"),
    ("12.5", "must be a whole number"),
    ("many", "must be a number"),
  )
  enter(tab, "Number of fish", typed)
  expect tab.texts(css(".misfit")) == ["This {reason}. The page is still using 1200."]
  expect tab.is_visible("Your fish eat 60.0 kg a day.")

  enter(tab, "Number of fish", "1,200")
  expect tab.count(css(".misfit")) == 0 and tab.value("Number of fish") == "1200"
}

test "the design is still there after a reload" {
  tab = open_tab("/")
  tab.click("Stock")
  enter(tab, "Weight of each kg", "10")
  tab.reload()
  expect headlines(tab)[0] == "617 fish"
}

test "the page answers for the largest and smallest figures that it accepts" {
  set_time_limit(120s)
  var design = Sample.grow_out.design()
  design.pipework = Pipework { bore: 2000, loss_factor: 0.1 }
  design.stock = each(
    Stock { fish: 1, weight: 0.001, feed_rate: 0.01 },
    Stock { fish: 1_000_000, weight: 200, feed_rate: 10 },
  )
  design.biology = Biology { oxygen: 2000, ammonia: 2000, solids: 2000, bacteria_oxygen: 10 }
  figures = each(
    Figures { flow: 0.1, volume: 0.1, price: 0 },
    Figures { flow: 5000, volume: 2000, efficiency: 100, rating: 5000, price: 10_000_000 },
  )
  for at in 0..design.parts.size { design.parts[at].figures = figures }

  design.parts[4].figures.head = 100
  tab = open_loop(design)
  expect headlines(tab).size == 4 and not ["177.3 m³/h", "Stopped"].has(headlines(tab)[3])
  expect tab.count(css(".stage")) == 6 and tab.count(css("tbody tr")) == 6
}

test "fish that use nothing and make no waste have no feed cap" {
  tab = open_tab("/")
  tab.click("Stock")
  for field in ["Oxygen used g", "Ammonia nitrogen made g", "Solids made g"] {
    enter(tab, field, "0")
  }

  expect headlines(tab)[..3] == ["1,920 fish", "No cap", "Nothing"]
    and tab.count(css(".cap-tag")) == 0
}

test "with no screen, the drain carries off the solids until it's switched off" {
  tab = open_tab("/")
  remove_part(tab, "Drum screen")
  tab.click("Drain and refill")
  enter(tab, "New water m³/h", "50")
  expect headlines(tab)[0] == "1,421 fish"
  tab.click("Drain and refill on")
  expect headlines(tab)[..3] == ["None", "0 g a day", "No screen"]
  expect status(tab)[1..] == [
    "Solids keep building up: there's no screen.",
    "Nitrate keeps building up: the drain and refill is off.",
  ]
}

test "the page counts no higher than a million fish, so no extra unit would help" {
  tab = open_tab("/")
  tab.click("Stock")
  enter(tab, "Weight of each kg", "0.001")
  expect tab.texts(css("#capacity dd"))
    == ["1,000,000 fish", "The page counts no higher. You have 1,200."]
  expect tab.is_visible("No single extra unit would let this loop hold more fish.")
}
