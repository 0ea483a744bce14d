import test_tabs { css, open_tab }

with test_tabs

test "the side view draws each part at its level" {
  tab = open_tab("/")
  expect tab.texts(css(".stage .name")) == [
    "Round tank", "Drum screen", "Drain and refill", "Moving bed", "High-lift pump", "Oxygen cone",
  ]
  expect tab.texts(css(".stage .level"))
    == ["4 at 1.50 m", "1 at 1.00 m", "1 at 0.70 m", "2 at 0.30 m", "2 at −0.10 m", "1 at 2.00 m"]
  expect tab.texts(css(".pipe text")) == ["7.26 m of head"]
  expect tab.count(css(".pipe .current")) == 6

  // There are 168 pixels from 2.80 m down to −0.10 m, starting at 42. The first pipe falls from
  // 1.50 m to the screen's inlet at 1.20 m.
  expect tab.attribute(css("g.pipe:first-of-type .bore"), "d") == "M238 117 L294 134"
}
