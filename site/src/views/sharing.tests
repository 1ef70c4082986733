import test_tabs { css, open_tab }
import ../helpers { handles, open_game, shape, slide }

with test_tabs

const shared = "/?run=ember_-20.60.12.33_25.110.5.-4"

test "a link that's copied opens the same course for a friend" {
  set_time_limit(120s)
  tab = open_game()
  tab.click("Old Smoky")
  slide(tab, "Tilt", 41)
  tab.click("Share")
  tab.click("Copy the link")
  expect tab.is_visible("Copied.")
  (_, query) = (tab.copied() else "").cut('?')
  expect query == "run=smoky_20.58.9.41_-14.90.8.20_20.128.8.15"

  friend = open_tab("/?{query else ""}", browser: "friend")
  expect shape(friend) == ["9 m", "41°"] and friend.is_visible("Bruno finishes with 130 thrill")
}

test "a link asks before it replaces a course of one's own, and Undo brings that back" {
  set_time_limit(120s)
  tab = open_game()
  slide(tab, "Width", 5)
  tab.visit(shared)
  tab.click("Keep mine")
  expect shape(tab) == ["5 m", "24°"]
  tab.visit(shared)
  tab.click("Open it")
  expect handles(tab) == [(-20, 60), (25, 110)] and shape(tab) == ["12 m", "33°"]
  tab.click("Undo")
  expect shape(tab) == ["5 m", "24°"]
}

test "a reload keeps changes to a shared course" {
  set_time_limit(120s)
  tab = open_tab(shared)
  slide(tab, "Width", 6)
  tab.reload()
  expect shape(tab) == ["6 m", "33°"] and not tab.is_visible("Keep mine")
}

test "a damaged link says so" {
  tab = open_tab("/?run=ember_1.2")
  expect tab.has_text(css(".toast"), "damaged") and shape(tab) == ["8 m", "24°"]
}
