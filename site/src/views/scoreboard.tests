// The goals, and the remark under them. The advice that takes trials has cures.tests, moves.tests
// and nudges.tests.
import test_tabs { css, wait }
import ../helpers {
  at_sunset, bank_the_bends, open_game, remark, send, shape, slide, stars_shown, verdicts,
}
import ../rules/fixtures { bruno }

with test_tabs

test "the first day says what went wrong, and leads to the bend at fault" {
  tab = open_game()
  expect verdicts(tab) == ["open", "open", "open"]
  tab.click("Skip to sunset")
  expect verdicts(tab) == ["met", "missed", "missed"]
  wait(1s)
  expect remark(tab).contains("Bruno flew off bend 2")
  tab.click("Fix bend 2")
  expect shape(tab) == ["8 m", "18°"] and tab.is_focused("Tilt")
}

test "a changed course has earned nothing yet, and its old advice says that it's old" {
  tab = open_game()
  tab.click("Skip to sunset")
  slide(tab, "Tilt", 30)
  wait(1s)
  expect verdicts(tab) == ["open", "open", "open"]
  expect remark(tab).contains("Before your change: Bruno flew off")
}

test "banking the first course wins the hill, and leads to the next" {
  set_time_limit(120s)
  tab = open_game()
  bank_the_bends(tab)
  tab.click("Skip to sunset")
  expect verdicts(tab) == ["met", "met", "met"] and tab.is_visible("Little Ember is yours!")
  tab.click("On to Giant's Step")
  expect verdicts(tab) == ["open", "open", "open"]
  expect tab.is_visible("Bruno finishes with 100 thrill")
}

test "a perfect day on the last volcano has no button after it" {
  set_time_limit(120s)
  tab = at_sunset("smoky_21.43.5.26_-3.88.4.31_19.126.4.34")
  expect remark(tab) == "Old Smoky is yours! A perfect day. Bruno's record here is 146 thrill."
  expect stars_shown(tab) == [0, 0, 3]
}

test "a course through lava spills everyone, and the advice leads to the bend's handle" {
  set_time_limit(120s)
  tab = at_sunset("smoky_0.62.8.10")
  expect tab.texts(css(".result")) == List.filled(10, "Spilled at bend 1")
  expect remark(tab)
    == "Pip bailed out at the lava near bend 1. Steer the course round it. Move bend 1"
  tab.click("Move bend 1")
  expect tab.is_focused("Bend 1")
}

test "a winning day's advice doesn't lose the hill, and its button leads to the next" {
  set_time_limit(120s)
  tab = at_sunset("step_-13.60.6.17_3.95.5.29_-25.136.4.36")
  expect remark(tab)
    == "Giant's Step is yours! Kofi flew off bend 1 at 55 km/h. Move bend 1 down by 2 m, "
      + "and Kofi gets 2 m closer to the finish. On to Old Smoky"
}

// Everyone finishes here, and Bruno's 91 thrill would be enough on Little Ember.
test "a day is judged by its own volcano's thrill, and its stars go to that volcano" {
  set_time_limit(120s)
  tab = at_sunset("step_-13.61.14.22_3.93.12.30_-26.136.14.37")
  expect tab.texts(css(".cell-thrill"))[bruno] == "91"
  expect verdicts(tab) == ["met", "missed", "met"]
  expect remark(tab).starts_with("Bruno wanted 9 more thrill.")
  expect stars_shown(tab) == [0, 2, 0]
}

test "an old day's advice and results keep their bends, after those have been removed" {
  set_time_limit(120s)
  tab = open_game()
  send(tab)
  (advice, results) = (remark(tab), tab.texts(css(".result")))
  for _ in 0..4 { tab.press("delete") }
  wait(1s)
  expect tab.count(css(".handle")) == 0
  expect "{remark(tab)} Fix bend 2" == "Before your change: {advice}"
  expect tab.texts(css(".result")) == results
}
