// Each field changes the figure that its label names.
import test_tabs { css, open_tab }
import ./rules/design { Biology, Limits, Stock }
import ./rules/hydraulics { Pipework }
import ./rules/parts { Figures }
import ./rules/samples { Sample }
import ./steps { enter, saved_loop }

with test_tabs

test "an entry belongs to the part that it was typed for" {
  tab = open_tab("/")
  typed = each("7000", "dear")
  tab.type("Price €", typed)
  tab.click("Drum screen")
  expect tab.value("Price €") == "14000" and tab.count(css(".misfit")) == 0
  tab.click("Round tank")
  expect tab.value("Price €") == if typed == "7000" { "7000" } else { "6500" }
}

test "each field changes its own figure, and no other" {
  set_time_limit(120s)
  tab = open_tab("/")
  (screen, names) = each(
    ("Stock", "Oxygen used g|Ammonia nitrogen made g|Solids made g"),
    ("Stock", "Oxygen at air saturation mg/L|Oxygen to convert ammonia g/g"),
    ("Limits", "Least oxygen mg/L|Most ammonia mg/L|Most solids mg/L|Most nitrate mg/L"),
    ("Pipes", "Bore mm|Loss factor K"),
    ("Round tank", "Volume m³|Head needed at inlet m|Power kW|Price €"),
    ("Moving bed", "Ammonia used per pass %|Most ammonia a day kg|Aeration per pass %"),
    ("Oxygen cone", "Most flow m³/h|Oxygen it aims for mg/L"),
  )
  tab.click(screen)
  fields = names.split('|').list()
  var expected = fields.map(field => tab.value(field))
  for at, field in fields {
    expected[at] = "{expected[at].first_bytes(expected[at].size - 1)}9"
    enter(tab, field, expected[at])
    expect fields.map(it => tab.value(it)) == expected
  }
}

// The rules are proved of a design, so this checks that the design holds what was typed.
test "each label is on the figure that the rules read" {
  set_time_limit(120s)
  var expected = Sample.grow_out.design()
  expected.stock = Stock { fish: 901, weight: 4.5, feed_rate: 0.9 }
  expected.biology = Biology {
    oxygen: 301,
    ammonia: 31,
    solids: 201,
    bacteria_oxygen: 4.3,
    saturation: 8.3,
  }

  expected.limits = Limits {
    oxygen: 6.1,
    filter_oxygen: 2.1,
    ammonia: 1.1,
    solids: 14,
    nitrate: 91,
    density: 71,
  }

  expected.pipework = Pipework { bore: 300, loss_factor: 2.5 }
  expected.parts[0].figures.volume = 33
  expected.parts[2].figures.flow = 1.7
  expected.parts[3].figures = Figures {
    flow: 140,
    head: 0.12,
    efficiency: 61,
    rating: 1.5,
    aeration: 41,
    kilowatts: 1.3,
    price: 9400,
  }

  expected.parts[4].figures.flow = 110
  expected.parts[4].figures.head = 15
  expected.parts[5].figures.oxygen_target = 24

  tab = open_tab("/")
  for (screen, entries) in [
    ("Round tank", "Volume m³=33"),
    ("Drain and refill", "New water m³/h=1.7"),
    ("Moving bed", "Most flow m³/h=140|Head needed at inlet m=0.12|Power kW=1.3|Price €=9400"),
    ("Moving bed", "Ammonia used per pass %=61|Most ammonia a day kg=1.5|Aeration per pass %=41"),
    ("High-lift pump", "Flow with no lift m³/h=110|Highest lift m=15"),
    ("Oxygen cone", "Oxygen it aims for mg/L=24"),
    ("Stock", "Number of fish=901|Weight of each kg=4.5|Daily feed, by body weight %=0.9"),
    ("Stock", "Oxygen used g=301|Ammonia nitrogen made g=31|Solids made g=201"),
    ("Stock", "Oxygen at air saturation mg/L=8.3|Oxygen to convert ammonia g/g=4.3"),
    ("Limits", "Least oxygen mg/L=6.1|Least filter oxygen mg/L=2.1|Most ammonia mg/L=1.1"),
    ("Limits", "Most solids mg/L=14|Most nitrate mg/L=91|Highest density kg/m³=71"),
    ("Pipes", "Bore mm=300|Loss factor K=2.5"),
  ] {
    tab.click(screen)
    for entry in entries.split('|') {
      (label, typed) = entry.cut('=')
      enter(tab, label, typed else panic("each entry has a figure"))
    }
  }

  expect saved_loop(tab) == expected
}
