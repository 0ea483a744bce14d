// The page as a whole. The files beside this one each test one subject.
import test_tabs { css, open_tab }
import ./rules/design { Biology, Stock }
import ./rules/hydraulics { Pipework }
import ./rules/parts { Figures }
import ./rules/samples { Sample }
import ./steps { enter, headlines, open_loop, status }

with test_tabs

test "the page opens on a loop that works" {
  tab = open_tab("/")
  expect status(tab) == ["The loop settles within every limit"]
  expect headlines(tab) == ["1,235 fish", "61.7 kg a day", "Oxygen cone", "177.3 m³/h"]
  expect tab.texts(css(".summary .muted")) == [
    "Set by the feed cap. You have 1,200.",
    "Your fish eat 60.0 kg a day.",
    "The tank oxygen limit goes first. Too little of the flow goes through this part.",
    "The tanks turn over every 41 min.",
  ]
}

// This is the README's example.
test "the first offer makes room for 1,500 fish, and the summary and Growth give one feed cap" {
  tab = open_tab("/")
  tab.click("Stock")
  enter(tab, "Number of fish", "1,500")
  expect status(tab)
    == ["Failing: the loop settles outside your limits", "Oxygen in the tanks is under your limit."]
  expect tab.texts(css(".upgrade:first-child > *"))[..2] == ["+525 fish", "Add one oxygen cone"]

  tab.click(css(".upgrade:first-child"))
  expect status(tab) == ["The loop settles within every limit"]
  expect headlines(tab)[..2] == ["1,760 fish", "88.0 kg a day"]
  expect tab.is_visible("As the fish grow, day 25 is the first to fail.")
  tab.click("Growth")
  expect tab.is_visible("Feed cap, 88.029 kg")
  expect tab.texts(css("#largest-batch .amount")) == ["1,100 fish"]
}

test "the page answers for the largest and smallest figures that it accepts" {
  set_time_limit(120s)
  var design = Sample.grow_out.design()
  design.pipework = Pipework { bore: 2000, loss_factor: 0.1 }
  design.stock = each(
    Stock { fish: 1, weight: 0.001, feed_rate: 0.01 },
    Stock { fish: 1_000_000, weight: 200, feed_rate: 10 },
  )
  design.biology = Biology { oxygen: 2000, ammonia: 2000, solids: 2000, bacteria_oxygen: 10 }
  figures = each(
    Figures { flow: 0.1, volume: 0.1, price: 0 },
    Figures { flow: 5000, volume: 2000, efficiency: 100, rating: 5000, price: 10_000_000 },
  )
  for at in 0..design.parts.size { design.parts[at].figures = figures }

  design.parts[4].figures.head = 100
  tab = open_loop(design)
  expect headlines(tab).size == 4 and not ["177.3 m³/h", "Stopped"].has(headlines(tab)[3])
  expect tab.count(css(".stage")) == 6 and tab.count(css("tbody tr")) == 6
}

test "the page says what its model leaves out" {
  tab = open_tab("/")
  tab.click("How it works")
  expect tab.has_text(css("dialog"), "leaves out carbon dioxide")
  tab.click("Close")
  expect tab.count(css("dialog")) == 0
}

test "the page fits a phone" {
  tab = open_tab("/")
  tab.resize(360, 740)
  expect not tab.overflows_horizontally(css("html"))
}

test "no run of clicks and typing breaks the page" {
  set_time_limit(120s)
  open_tab("/").run_random_steps(80)
}
