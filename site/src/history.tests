// Undo, Redo and Replace, in one tab or two.
import random
import test_tabs { BrowserTab, css, open_tab }
import ./rules/samples { Sample }
import ./steps { add_part, drawn_parts, enter, headlines, open_loop, open_sample, saved_text }

with test_tabs

test "a change can be undone and redone, by button or by key" {
  tab = open_tab("/")
  expect tab.is_disabled("Undo") and tab.is_disabled("Redo")
  tab.click("One more oxygen cone")
  tab.press("ctrl+z")
  expect headlines(tab)[0] == "1,235 fish" and tab.is_disabled("Undo")
  tab.click("Redo")
  expect headlines(tab)[0] == "1,760 fish"
}

test "undoing a new part moves the selection back to the tanks" {
  tab = open_tab("/")
  add_part(tab, "Air basin")
  tab.click("Undo")
  expect tab.texts(css(".stage.selected .name")) == ["Round tank"] and tab.count(css(".stage")) == 6
}

test "a sample asks before it replaces someone's own work" {
  tab = open_tab("/")
  open_sample(tab, "Nursery")
  tab.click("One more nursery tub")
  open_sample(tab, "Caviar raceways")
  tab.click("Cancel")
  expect drawn_parts(tab).starts_with("Nursery tub")

  open_sample(tab, "Caviar raceways")
  tab.click("Replace")
  expect drawn_parts(tab).starts_with("Raceway")
  tab.click("Undo")
  expect tab.texts(css(".units"))[0] == "9"
}

test "two tabs share one loop, and until Replace is pressed, neither can undo the other's work" {
  (first, second) = (open_tab("/"), open_tab("/"))
  first.click("One more round tank")
  second.click("One more oxygen cone")
  expect each(first, second).texts(css(".units")) == ["5", "1", "1", "2", "2", "2"]
  expect first.is_disabled("Undo") and not second.is_disabled("Undo")
}

test "a replaced loop comes back after another tab's change, and Redo restores that change" {
  first = open_tab("/")
  first.click("One more oxygen cone")
  first.click("Stock")
  enter(first, "Number of fish", "1111")
  expect headlines(first)[0] == "1,760 fish"
  second = open_loop(Sample.broodstock.design(), is_link: true)
  second.click("Replace")
  first.click("Parts")
  first.click("Drum screen on")
  expect headlines(second)[0] == "14 fish"

  for _ in 0..2 { second.click("Undo") }

  for tab in [first, second] {
    expect headlines(tab)[0] == "1,760 fish" and tab.texts(css(".units"))[5] == "2"
    expect tab.is_visible("Set by the feed cap. You have 1,111.")
  }

  for _ in 0..2 { second.click("Redo") }

  for tab in [first, second] {
    expect headlines(tab)[0] == "14 fish" and not tab.is_checked("Drum screen on")
  }
}

type Move = change | undo | redo | replace
data Turn { is_mine: Bool, move: Move }

// Presses a button until it's disabled, and gives each loop that it led to.
fn press_out(tab: BrowserTab, button: Str) -> List<Text> {
  var loops = List<Text>()
  while not tab.is_disabled(button) {
    tab.click(button)
    loops.push(saved_text(tab))
  }

  loops
}

// My tab replaces a loop, and then both tabs take these turns.
fn check_turns(turns: [Turn]) {
  (mine, other) = (open_tab("/"), open_tab("/"))
  for tab in [mine, other] { tab.click("Stock") }

  opening = [Move.change, :change, :replace].map(move => Turn { is_mine: true, move })
  var replaced = List<Text>(), is_looking_back = false
  for at, turn in opening + turns {
    tab = if turn.is_mine { mine } else { other }
    before = saved_text(tab)
    match turn.move {
      :change => enter(tab, "Number of fish", "{at + 1}")
      :undo => if not tab.is_disabled("Undo") { tab.click("Undo") }
      :redo => if not tab.is_disabled("Redo") { tab.click("Redo") }
      :replace => {
        open_sample(tab, "Nursery")
        if tab.is_visible("Replace") {
          tab.click("Replace")
          if turn.is_mine { replaced.push(copy before) }
        }
      }
    }

    if saved_text(tab) != before {
      is_looking_back = turn.is_mine and turn.move is :undo | :redo
    }
  }

  latest = saved_text(mine)
  var reached = press_out(mine, "Undo")
  for _ in 0..reached.size { mine.click("Redo") }

  expect saved_text(mine) == latest

  // If I've already undone as far as a loop, then it's showing, or Redo leads to it.
  if is_looking_back { reached += [latest] + press_out(mine, "Redo") }
  expect not replaced.is_empty() and replaced.all(it => reached.has(it))
}

test "whatever two tabs do, I can get back each loop that I replaced" {
  set_time_limit(120s)

  // A run takes seconds, so there are only a few. The history's own claims cover every run.
  var rng = random.new(each(0..8)), turns = List<Turn>()
  for _ in 0..8 {
    turns.push(Turn { is_mine: rng.chance(0.5), move: Move.all[rng.below(Move.all.size)] })
  }

  check_turns(turns)
}

test "a replaced loop isn't lost by undoing past it, and then making a change in either tab" {
  set_time_limit(120s)
  back = Turn { is_mine: true, move: :undo }
  check_turns([back, back, Turn { is_mine: each(false, true), move: :change }])
}

test "Redo still restores what I undid after another tab's change, which Undo then brings back" {
  (mine, other) = (open_tab("/"), open_tab("/"))
  mine.click("One more oxygen cone")
  open_sample(mine, "Caviar raceways")
  mine.click("Replace")
  other.click("Drum screen on")
  mine.click("Undo")
  other.click("One more raceway")
  theirs = saved_text(other)
  mine.click("Redo")
  expect headlines(mine)[0] == "14 fish" and mine.texts(css(".units"))[0] == "4"
  mine.click("Undo")
  expect saved_text(mine) == theirs
}

test "a replaced loop comes back even if nothing more can be saved" {
  tab = open_tab("/")
  tab.click("One more oxygen cone")
  tab.set_storage_full(true)
  open_sample(tab, "Caviar raceways")
  tab.click("Replace")
  expect headlines(tab)[0] == "528 fish"
  tab.click("Undo")
  expect headlines(tab)[0] == "1,760 fish"
}

test "the loop that comes back is the one that was there when Replace was pressed" {
  (mine, other) = (open_tab("/"), open_tab("/"))
  mine.click("One more round tank")
  open_sample(mine, "Nursery")
  other.click("One more oxygen cone")
  mine.click("Replace")
  other.click("One more nursery tub")
  _ = press_out(mine, "Undo")
  expect mine.texts(css(".units")) == ["5", "1", "1", "2", "2", "2"]
}
