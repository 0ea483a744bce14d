import test_tabs { css, open_tab, wait }
import ./steps {
  add_part, drawn_parts, headlines, open_copied_link, open_sample, saved_text, status,
}

with test_tabs

test "a change can be undone and redone, by button or by key" {
  tab = open_tab("/")
  expect tab.is_disabled("Undo") and tab.is_disabled("Redo")
  tab.click("One more oxygen cone")
  tab.press("ctrl+z")
  expect headlines(tab)[0] == "1,235 fish" and tab.is_disabled("Undo")
  tab.click("Redo")
  expect headlines(tab)[0] == "1,760 fish"
}

test "undoing a new part moves the selection back to the tanks" {
  tab = open_tab("/")
  add_part(tab, "Air basin")
  tab.click("Undo")
  expect tab.texts(css(".stage.selected .name")) == ["Round tank"] and tab.count(css(".stage")) == 6
}

test "two tabs share one loop, and neither can undo the other's work" {
  (first, second) = (open_tab("/"), open_tab("/"))
  first.click("One more round tank")
  second.click("One more oxygen cone")
  expect each(first, second).texts(css(".units")) == ["5", "1", "1", "2", "2", "2"]
  expect first.is_disabled("Undo") and not second.is_disabled("Undo")
}

test "a sample asks before it replaces someone's own work" {
  tab = open_tab("/")
  open_sample(tab, "Nursery")
  tab.click("One more nursery tub")
  open_sample(tab, "Caviar raceways")
  tab.click("Cancel")
  expect drawn_parts(tab).starts_with("Nursery tub")

  open_sample(tab, "Caviar raceways")
  tab.click("Replace")
  expect drawn_parts(tab).starts_with("Raceway")
  tab.click("Undo")
  expect tab.texts(css(".units"))[0] == "9"
}

test "the troubled loop can be rescued in three steps" {
  tab = open_tab("/")
  open_sample(tab, "A loop to rescue")
  tab.click("Mend the levels")
  expect status(tab)[1..]
    == ["Oxygen in the tanks is under your limit.", "Ammonia in the tanks is over your limit."]
  tab.click("One more moving bed")
  add_part(tab, "Oxygen cone")
  expect status(tab) == ["The loop settles within every limit"]
}

test "a saved loop that has no tanks gives way to the sample" {
  tab = open_tab("/")
  tab.click("One more oxygen cone")
  tab.store(:local, "design", saved_text(tab).replace("round_tank", "air_basin"))
  tab.reload()
  expect headlines(tab)[0] == "1,235 fish"
}

test "the page says so when it can't read the saved loop" {
  notice =
    "Your saved loop couldn't be read, so this is a sample. A change will be saved in its place."
  tab = open_tab("/")
  expect not tab.is_visible(notice)
  tab.store(:local, "design", each("", "\{", `{"parts":[]}`))
  tab.reload()
  expect tab.is_visible(notice)
  tab.click("One more oxygen cone")
  expect not tab.is_visible(notice)
}

test "a link opens the same loop in another browser, just once" {
  mine = open_tab("/")
  mine.click("One more oxygen cone")
  theirs = open_copied_link(mine)
  expect headlines(theirs)[0] == "1,760 fish"
  theirs.click("One fewer oxygen cone")
  theirs.reload()
  expect headlines(theirs)[0] == "1,235 fish"
}

test "a damaged link leaves the saved loop alone" {
  tab = open_tab("/")
  tab.click("One more oxygen cone")
  tab.visit("/#eyJwYXJ0cyI6")
  expect tab.is_visible("That link is damaged, so it wasn't opened.")
  expect headlines(tab)[0] == "1,760 fish"
}

test "a notice that's repeated shows once, beside any different one" {
  tab = open_tab("/")
  (copied, damaged) =
    ("A link to this loop was copied.", "That link is damaged, so it wasn't opened.")
  for _ in 0..3 {
    tab.click("Copy a link")
    tab.visit("/#eyJwYXJ0cyI6")
  }

  expect tab.count(css(".toast")) == 2 and tab.is_visible(copied) and tab.is_visible(damaged)
}

test "a notice shows again once it has gone, by itself or by its button" {
  tab = open_tab("/")
  tab.click("Copy a link")
  if each(false, true) { tab.click("Dismiss") } else { wait(6s) }
  expect tab.count(css(".toast")) == 0
  tab.click("Copy a link")
  expect tab.count(css(".toast")) == 1
}

test "the page says what its model leaves out" {
  tab = open_tab("/")
  tab.click("How it works")
  expect tab.has_text(css("dialog"), "leaves out carbon dioxide")
  tab.click("Close")
  expect tab.count(css("dialog")) == 0
}

test "the page fits a phone" {
  tab = open_tab("/")
  tab.resize(360, 740)
  expect not tab.overflows_horizontally(css("html"))
}

test "no run of clicks and typing breaks the page" {
  set_time_limit(120s)
  open_tab("/").run_random_steps(80)
}
