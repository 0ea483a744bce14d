// The loop that the browser saves, and links that hold one.
import test_tabs { open_tab }
import ./steps { enter, headlines, open_copied_link, saved_text }

with test_tabs

test "the design is still there after a reload" {
  tab = open_tab("/")
  tab.click("Stock")
  enter(tab, "Weight of each kg", "10")
  tab.reload()
  expect headlines(tab)[0] == "617 fish"
}

test "a saved loop that has no tanks gives way to the sample" {
  tab = open_tab("/")
  tab.click("One more oxygen cone")
  tab.store(:local, "design", saved_text(tab).replace("round_tank", "air_basin"))
  tab.reload()
  expect headlines(tab)[0] == "1,235 fish"
}

test "the page says so when it can't read the saved loop" {
  notice =
    "Your saved loop couldn't be read, so this is a sample. A change will be saved in its place."
  tab = open_tab("/")
  expect not tab.is_visible(notice)
  tab.store(:local, "design", each("", "\{", `{"parts":[]}`))
  tab.reload()
  expect tab.is_visible(notice)
  tab.click("One more oxygen cone")
  expect not tab.is_visible(notice)
}

test "a link opens the same loop in another browser, just once" {
  mine = open_tab("/")
  mine.click("One more oxygen cone")
  theirs = open_copied_link(mine)
  expect headlines(theirs)[0] == "1,760 fish"
  theirs.click("One fewer oxygen cone")
  theirs.reload()
  expect headlines(theirs)[0] == "1,235 fish"
}

test "a damaged link leaves the saved loop alone" {
  tab = open_tab("/")
  tab.click("One more oxygen cone")
  tab.visit("/#eyJwYXJ0cyI6")
  expect tab.is_visible("That link is damaged, so it wasn't opened.")
  expect headlines(tab)[0] == "1,760 fish"
}
