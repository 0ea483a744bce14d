// Loops and links from before weights went to the gram, and before there were plans.
import codec
import json
import test_tabs { BrowserTab, open_tab }
import ./rules/design { Design }
import ./steps { drawn_parts, enter, headlines, open_sample }

// The grow-out hall, just as that page wrote it once the line breaks are taken out.
const old_hall_lines = [
  `{"parts":[`,
  `{"id":0,"model":"round_tank","units":4,"level":1.50,`,
  `"figures":{"flow":5000.0,"head":0.10,"volume":30.0,"efficiency":0,"rating":0.00,`,
  `"aeration":0,"oxygen_target":20.0,"kilowatts":0.00,"price":6500}},`,
  `{"id":1,"model":"drum_screen","units":1,"level":1.00,`,
  `"figures":{"flow":250.0,"head":0.20,"volume":1.0,"efficiency":50,"rating":60.00,`,
  `"aeration":0,"oxygen_target":20.0,"kilowatts":0.75,"price":14000}},`,
  `{"id":2,"model":"water_exchange","units":1,"level":0.70,`,
  `"figures":{"flow":1.5,"head":0.00,"volume":1.0,"efficiency":0,"rating":0.00,`,
  `"aeration":0,"oxygen_target":20.0,"kilowatts":0.00,"price":1200}},`,
  `{"id":3,"model":"moving_bed","units":2,"level":0.30,`,
  `"figures":{"flow":150.0,"head":0.10,"volume":1.0,"efficiency":60,"rating":1.60,`,
  `"aeration":40,"oxygen_target":20.0,"kilowatts":1.10,"price":9500}},`,
  `{"id":4,"model":"high_lift_pump","units":2,"level":-0.10,`,
  `"figures":{"flow":120.0,"head":16.00,"volume":1.0,"efficiency":0,"rating":0.00,`,
  `"aeration":0,"oxygen_target":20.0,"kilowatts":3.00,"price":3400}},`,
  `{"id":5,"model":"oxygen_cone","units":1,"level":2.00,`,
  `"figures":{"flow":60.0,"head":5.00,"volume":1.0,"efficiency":90,"rating":30.00,`,
  `"aeration":0,"oxygen_target":26.0,"kilowatts":0.00,"price":4200}}],`,
  `"stock":{"fish":1200,"weight":5.00,"feed_rate":1.00},"pipework":{"bore":250,"loss_factor":3.0},`,
  `"biology":{"oxygen":350,"ammonia":35,"solids":250,"bacteria_oxygen":4.57,"saturation":9.1},`,
  `"limits":{"oxygen":6.5,"filter_oxygen":3.0,"ammonia":1.20,"solids":15.00,"nitrate":100.00,"density":80}}`,
]

fn old_hall() -> Text { old_hall_lines.join("") }

fn open_old(written: Str, is_link: Bool) -> BrowserTab {
  if is_link { return open_tab("/#{codec.base64_url(written)}") }
  tab = open_tab("/")
  tab.store(:local, "design", written)
  tab.reload()
  tab
}

test "an older loop or link opens with the same answers" with test_tabs {
  tab = open_old(old_hall().replace(`"weight":5.00`, `"weight":4.57`), each(false, true))
  tab.click("Stock")
  expect tab.value("Weight of each kg") == "4.570" and tab.value("Harvest weight kg") == ""
  expect headlines(tab) == ["1,351 fish", "61.7 kg a day", "Oxygen cone", "177.3 m³/h"]
}

test "an older grow-out hall has its 1,200 fish of 5 kg, and no plan" with test_tabs {
  tab = open_old(old_hall(), each(false, true))
  tab.click("Stock")
  tab.click("Growth")
  expect tab.value("Number of fish") == "1200" and tab.value("Weight of each kg") == "5.000"
  expect headlines(tab)[0] == "1,235 fish"
  expect tab.is_visible("There's no plan yet. Enter a harvest weight under Stock to make one.")
}

test "an older weight is read as the same weight" {
  (written, grams) = each(("0.01", 10), ("0.29", 290), ("199.99", 199_990), ("200.00", 200_000))
  design = json.decode<Design>(old_hall().replace(`"weight":5.00`, `"weight":` + written))
  expect design.stock.weight.units == grams
}

test "a weight to the gram is saved and shared, over an older loop" with test_tabs {
  mine = open_old(old_hall(), false)
  mine.click("Stock")
  enter(mine, "Weight of each kg", "5.169")
  mine.reload()
  mine.click("Copy a link")
  fragment = (mine.copied() else "").cut('#').1 else panic("the link has no design")
  theirs = open_tab("/#{fragment}", browser: "friend")
  expect headlines(each(mine, theirs))[0] == "1,194 fish"
}

test "an older copy of a sample is still replaced without a question" with test_tabs {
  tab = open_old(old_hall(), false)
  open_sample(tab, "Nursery")
  expect drawn_parts(tab).starts_with("Nursery tub")
}
