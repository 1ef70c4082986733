import test_tabs { BrowserTab, css }
import ../helpers { bank_the_bends, open_game, shape, slide }

with test_tabs

fn verdicts(tab: BrowserTab) -> List<Text> { tab.texts(css(".verdict")) }

test "the first day says what went wrong, and leads to the bend at fault" {
  tab = open_game()
  expect verdicts(tab) == ["open", "open", "open"]
  tab.click("Skip to sunset")
  expect verdicts(tab) == ["met", "missed", "missed"]
  expect tab.has_text(css(".remark"), "Bruno flew off bend 2")
  tab.click("Fix bend 2")
  expect shape(tab) == ["8 m", "18°"] and tab.is_focused("Tilt")
}

test "a changed course has earned nothing yet, and its old advice says that it's old" {
  tab = open_game()
  tab.click("Skip to sunset")
  slide(tab, "Tilt", 30)
  expect verdicts(tab) == ["open", "open", "open"]
  expect tab.has_text(css(".remark"), "Before your change: Bruno flew off")
}

test "banking the first course wins the hill, and leads to the next" {
  set_time_limit(120s)
  tab = open_game()
  bank_the_bends(tab)
  tab.click("Skip to sunset")
  expect verdicts(tab) == ["met", "met", "met"] and tab.is_visible("Little Ember is yours!")
  tab.click("On to Giant's Step")
  expect verdicts(tab) == ["open", "open", "open"]
  expect tab.is_visible("Bruno finishes with 100 thrill")
}

test "a stall leads to the bend's handle, since no slider would cure it" {
  set_time_limit(120s)
  tab = open_game()
  tab.click("Giant's Step")
  expect tab.has_text(css(".remark"), "flat terrace")
  tab.click("Skip to sunset")
  expect tab.texts(css(".result"))[0] == "Stalled at bend 2"
  tab.click("Move bend 2")
  expect tab.is_focused("Bend 2")
}
