// Loops and links from before weights went to the gram, and before there were plans or switches.
import json
import test_tabs
import ./rules/design { Design }
import ./rules/samples { Sample }
import ./steps { drawn_parts, enter, headlines, open_copied_link, open_sample, open_written }

// The grow-out hall, just as that page wrote it once the line breaks are taken out.
const old_hall_lines = [
  `{"parts":[`,
  `{"id":0,"model":"round_tank","units":4,"level":1.50,`,
  `"figures":{"flow":5000.0,"head":0.10,"volume":30.0,"efficiency":0,"rating":0.00,`,
  `"aeration":0,"oxygen_target":20.0,"kilowatts":0.00,"price":6500}},`,
  `{"id":1,"model":"drum_screen","units":1,"level":1.00,`,
  `"figures":{"flow":250.0,"head":0.20,"volume":1.0,"efficiency":50,"rating":60.00,`,
  `"aeration":0,"oxygen_target":20.0,"kilowatts":0.75,"price":14000}},`,
  `{"id":2,"model":"water_exchange","units":1,"level":0.70,`,
  `"figures":{"flow":1.5,"head":0.00,"volume":1.0,"efficiency":0,"rating":0.00,`,
  `"aeration":0,"oxygen_target":20.0,"kilowatts":0.00,"price":1200}},`,
  `{"id":3,"model":"moving_bed","units":2,"level":0.30,`,
  `"figures":{"flow":150.0,"head":0.10,"volume":1.0,"efficiency":60,"rating":1.60,`,
  `"aeration":40,"oxygen_target":20.0,"kilowatts":1.10,"price":9500}},`,
  `{"id":4,"model":"high_lift_pump","units":2,"level":-0.10,`,
  `"figures":{"flow":120.0,"head":16.00,"volume":1.0,"efficiency":0,"rating":0.00,`,
  `"aeration":0,"oxygen_target":20.0,"kilowatts":3.00,"price":3400}},`,
  `{"id":5,"model":"oxygen_cone","units":1,"level":2.00,`,
  `"figures":{"flow":60.0,"head":5.00,"volume":1.0,"efficiency":90,"rating":30.00,`,
  `"aeration":0,"oxygen_target":26.0,"kilowatts":0.00,"price":4200}}],`,
  `"stock":{"fish":1200,"weight":5.00,"feed_rate":1.00},"pipework":{"bore":250,"loss_factor":3.0},`,
  `"biology":{"oxygen":350,"ammonia":35,"solids":250,"bacteria_oxygen":4.57,"saturation":9.1},`,
  `"limits":{"oxygen":6.5,"filter_oxygen":3.0,"ammonia":1.20,"solids":15.00,"nitrate":100.00,"density":80}}`,
]

fn old_hall() -> Text { old_hall_lines.join("") }

test "an older loop or link opens with the same answers" with test_tabs {
  tab = open_written(
    old_hall().replace(`"weight":5.00`, `"weight":4.57`),
    is_link: each(false, true),
  )
  tab.click("Stock")
  expect tab.value("Weight of each kg") == "4.570" and tab.value("Harvest weight kg") == ""
  expect headlines(tab) == ["1,351 fish", "61.7 kg a day", "Oxygen cone", "177.3 m³/h"]
}

test "an older grow-out hall has its 1,200 fish of 5 kg, and no plan" with test_tabs {
  tab = open_written(old_hall(), is_link: each(false, true))
  tab.click("Stock")
  tab.click("Growth")
  expect tab.value("Number of fish") == "1200" and tab.value("Weight of each kg") == "5.000"
  expect headlines(tab)[0] == "1,235 fish"
  expect tab.is_visible("There's no plan yet. Enter a harvest weight under Stock to make one.")
}

test "an older weight is read as the same weight" {
  (written, grams) = each(("0.01", 10), ("0.29", 290), ("199.99", 199_990), ("200.00", 200_000))
  design = json.decode<Design>(old_hall().replace(`"weight":5.00`, `"weight":` + written))
  expect design.stock.weight.units == grams
}

test "a weight to the gram is saved and shared, over an older loop" with test_tabs {
  mine = open_written(old_hall())
  mine.click("Stock")
  enter(mine, "Weight of each kg", "5.169")
  mine.reload()
  theirs = open_copied_link(mine)
  expect headlines(each(mine, theirs))[0] == "1,194 fish"
}

test "an older copy of a sample is still replaced without a question" with test_tabs {
  tab = open_written(old_hall())
  open_sample(tab, "Nursery")
  expect drawn_parts(tab).starts_with("Nursery tub")
}

// The caviar raceways, from a link that was copied when there were plans but no switches.
const old_raceways_lines = [
  `{"parts":[`,
  `{"id":0,"model":"raceway","units":4,"level":1.10,`,
  `"figures":{"flow":5000.0,"head":0.05,"volume":60.0,"efficiency":0,"rating":0.00,`,
  `"aeration":0,"oxygen_target":20.0,"kilowatts":0.00,"price":11000}},`,
  `{"id":1,"model":"drum_screen","units":2,"level":0.70,`,
  `"figures":{"flow":250.0,"head":0.20,"volume":1.0,"efficiency":50,"rating":60.00,`,
  `"aeration":0,"oxygen_target":20.0,"kilowatts":0.75,"price":14000}},`,
  `{"id":2,"model":"water_exchange","units":1,"level":0.50,`,
  `"figures":{"flow":1.5,"head":0.00,"volume":1.0,"efficiency":0,"rating":0.00,`,
  `"aeration":0,"oxygen_target":20.0,"kilowatts":0.00,"price":1200}},`,
  `{"id":3,"model":"low_lift_pump","units":2,"level":0.30,`,
  `"figures":{"flow":220.0,"head":4.00,"volume":1.0,"efficiency":0,"rating":0.00,`,
  `"aeration":0,"oxygen_target":20.0,"kilowatts":2.20,"price":5200}},`,
  `{"id":4,"model":"moving_bed","units":2,"level":2.20,`,
  `"figures":{"flow":150.0,"head":0.10,"volume":1.0,"efficiency":60,"rating":1.60,`,
  `"aeration":40,"oxygen_target":20.0,"kilowatts":1.10,"price":9500}},`,
  `{"id":5,"model":"oxygen_box","units":1,"level":1.40,`,
  `"figures":{"flow":250.0,"head":0.60,"volume":1.0,"efficiency":55,"rating":40.00,`,
  `"aeration":0,"oxygen_target":18.0,"kilowatts":0.00,"price":5500}}],`,
  `"stock":{"stet_version":2,"fish":400,"weight":25.000,"feed_rate":0.60},`,
  `"pipework":{"bore":350,"loss_factor":3.0},`,
  `"biology":{"oxygen":350,"ammonia":35,"solids":250,"bacteria_oxygen":4.57,"saturation":9.1},`,
  `"limits":{"oxygen":6.5,"filter_oxygen":3.0,"ammonia":1.20,"solids":15.00,"nitrate":100.00,"density":55},`,
  `"plan":{"harvest_weight":35.000,"conversion":2.20,"losses":0.3,"thinning":90,`,
  `"feed_table":[{"from":30.000,"rate":0.40}]}}`,
]

test "a loop or link from before there were switches has everything on" with test_tabs {
  written = old_raceways_lines.join("")
  design = json.decode<Design>(written)
  expect design.parts.all(part => part.is_on) and design == Sample.broodstock.design()
  expect headlines(open_written(written, is_link: each(false, true)))[0] == "528 fish"
}

test "a loop whose tanks are off can't be read" {
  written = json.encode(Sample.grow_out.design())
  expect json.try_decode<Design>(written.replace(`"is_on":true`, `"is_on":false`)) is none
}
