// Notices that are repeated.
import test_tabs { css, open_tab, wait }

with test_tabs

test "a notice that's repeated shows once, beside any different one" {
  tab = open_tab("/")
  (copied, damaged) =
    ("A link to this loop was copied.", "That link is damaged, so it wasn't opened.")
  for _ in 0..3 {
    tab.click("Copy a link")
    tab.visit("/#eyJwYXJ0cyI6")
  }

  expect tab.count(css(".toast")) == 2 and tab.is_visible(copied) and tab.is_visible(damaged)
}

test "a notice shows again once it has gone, by itself or by its button" {
  tab = open_tab("/")
  tab.click("Copy a link")
  if each(false, true) { tab.click("Dismiss") } else { wait(6s) }
  expect tab.count(css(".toast")) == 0
  tab.click("Copy a link")
  expect tab.count(css(".toast")) == 1
}
