import test_tabs { BrowserTab, css, open_tab, wait }
import ../helpers { at_sunset, bank_the_bends, open_game, shape, slide }

with test_tabs

fn verdicts(tab: BrowserTab) -> List<Text> { tab.texts(css(".verdict")) }

test "the first day says what went wrong, and leads to the bend at fault" {
  tab = open_game()
  expect verdicts(tab) == ["open", "open", "open"]
  tab.click("Skip to sunset")
  expect verdicts(tab) == ["met", "missed", "missed"]
  wait(1s)
  expect tab.has_text(css(".remark"), "Bruno flew off bend 2")
  tab.click("Fix bend 2")
  expect shape(tab) == ["8 m", "18°"] and tab.is_focused("Tilt")
}

test "a changed course has earned nothing yet, and its old advice says that it's old" {
  tab = open_game()
  tab.click("Skip to sunset")
  slide(tab, "Tilt", 30)
  wait(1s)
  expect verdicts(tab) == ["open", "open", "open"]
  expect tab.has_text(css(".remark"), "Before your change: Bruno flew off")
}

test "banking the first course wins the hill, and leads to the next" {
  set_time_limit(120s)
  tab = open_game()
  bank_the_bends(tab)
  tab.click("Skip to sunset")
  expect verdicts(tab) == ["met", "met", "met"] and tab.is_visible("Little Ember is yours!")
  tab.click("On to Giant's Step")
  expect verdicts(tab) == ["open", "open", "open"]
  expect tab.is_visible("Bruno finishes with 100 thrill")
}

test "a stall leads to the bend's handle, since no slider would cure it" {
  set_time_limit(120s)
  tab = open_game()
  tab.click("Giant's Step")
  expect tab.has_text(css(".remark"), "flat terrace")
  tab.click("Skip to sunset")
  expect tab.texts(css(".result"))[0] == "Stalled after bend 2"
  expect tab.texts(css(".result"))[9] == "Spilled at bend 2"
  expect tab.has_text(css(".remark"), "Pip ran out of speed after bend 2.")
  tab.click("Move bend 2")
  expect tab.is_focused("Bend 2")
}

test "a spill that only widening cures leads to the width" {
  set_time_limit(120s)
  tab = at_sunset("step_22.58.5.31_-12.108.5.26")
  expect tab.has_text(css(".remark"), "Widen it.")
  tab.click("Fix bend 2")
  expect shape(tab) == ["5 m", "26°"] and tab.is_focused("Width")
}

test "a spill that neither slider cures leads to the bend's handle" {
  set_time_limit(120s)
  tab = at_sunset("ember_-12.38.10.14_7.60.7.17_-8.81.5.13_17.104.11.22_-14.132.6.23")
  expect tab.has_text(css(".remark"), "Move the bend.")
  tab.click("Move bend 2")
  expect tab.is_focused("Bend 2")
}

test "where more tilt would spill Mo, the advice for Bruno leads to a width that keeps both on" {
  set_time_limit(120s)
  tab = at_sunset("step_21.70.8.21_-16.112.9.26")
  expect tab.texts(css(".remark")) == ["Bruno flew off bend 1 at 61 km/h. Widen it. Fix bend 1"]
  tab.click("Fix bend 1")
  expect tab.is_focused("Width")
  slide(tab, "Width", 9)
  tab.click("Skip to sunset")
  expect tab.texts(css(".result")).all(result => result.starts_with("Finished"))
}

test "a winning day's advice doesn't lose the hill, and its button leads to the next" {
  set_time_limit(120s)
  tab = at_sunset("step_-13.60.6.17_3.95.5.29_-25.136.4.36")
  expect tab.texts(css(".remark"))
    == ["Giant's Step is yours! Kofi flew off bend 1 at 55 km/h. Move the bend. On to Old Smoky"]
}

test "steam is blamed before the suggestion, and the button follows the suggestion" {
  set_time_limit(120s)
  tab = at_sunset("smoky_24.60.5.0_-14.92.8.20_20.128.8.15")
  expect tab.texts(css(".remark")) == [
    "Pip flew off bend 1 at 25 km/h. The steam is to blame. Tilt it more, or widen it. Fix bend 1",
  ]
  tab.click("Fix bend 1")
  expect shape(tab) == ["5 m", "0°"] and tab.is_focused("Tilt")
}

// Pip is 64 m past the bend's number, and Mo 52 m.
test "a spill that's far past its bend is after it, in the table and the advice" {
  set_time_limit(120s)
  tab = at_sunset("ember_16.86.12.26")
  results = tab.texts(css(".result"))
  expect results[0] == "Spilled after bend 1" and results[8] == "Spilled after bend 1"
  expect tab.texts(css(".remark"))
    == ["Pip flew off after bend 1 at 47 km/h. Tilt it more. Fix bend 1"]
}

// Mo is 26 m short of it.
test "a spill that's well short of its bend is before it, in the table and the advice" {
  set_time_limit(120s)
  tab = at_sunset("step_21.70.8.22_-16.112.9.26")
  expect tab.texts(css(".result"))[8] == "Spilled before bend 1"
  expect tab.has_text(css(".remark"), "Mo was too slow for the bank before bend 1, and slid off")
}

test "a bank that's too steep leads to the tilt, and less of it cures the spill" {
  set_time_limit(120s)
  tab = at_sunset("ember_-9.65.5.14_8.105.8.32")
  expect tab.texts(css(".remark"))
    == ["Mo went over the edge after bend 2 at 47 km/h. Tilt it less. Fix bend 2"]
  tab.click("Fix bend 2")
  expect shape(tab) == ["8 m", "32°"] and tab.is_focused("Tilt")
  slide(tab, "Tilt", 30)
  tab.click("Skip to sunset")
  expect tab.texts(css(".result"))[8].starts_with("Finished")
}

test "while the advice is worked out, neither an earlier day's nor a perfect day is shown" {
  set_time_limit(120s)
  tab = at_sunset("ember_-9.65.5.14_8.105.8.32")
  tab.click("Fix bend 2")
  slide(tab, "Tilt", -10)
  tab.click("Skip to sunset")
  expect tab.texts(css(".remark")) == ["Working out what would help…"]
  wait(1s)
  expect tab.has_text(css(".remark"), "Tilt it more")
}

test "a day that's sent while another's advice is worked out gets its own advice" {
  set_time_limit(120s)
  tab = open_tab("/?run=ember_-9.65.5.14_8.105.8.32")
  tab.set_frame_rate(10)
  tab.click("Skip to sunset")
  always(
    () => not tab.has_text(css(".remark"), "Tilt it less"),
    () => {
      tab.click("Edit bend 2")
      slide(tab, "Tilt", -10)
      tab.click("Skip to sunset")
      wait(1s)
    },
  )

  expect tab.has_text(css(".remark"), "Tilt it more")
}

// Searches for long days with no cure found these. They take 59 and 66 trials of all ten riders.
test "the slowest advice that's known is worked out in full" {
  set_time_limit(120s)
  (code, speed) = each(
    ("ember_24.37.10.15_-16.71.5.17_21.101.5.16_-18.140.11.-2", 45),
    ("ember_24.33.5.26_-17.70.6.24_21.101.6.25_-17.138.4.13", 52),
  )

  expect at_sunset(code).texts(css(".remark"))
    == ["Bruno flew off bend 4 at {speed} km/h. Move the bend. Move bend 4"]
}

// Everyone finishes here, and Bruno's 91 thrill would be enough on Little Ember.
test "a day is judged by its own volcano's thrill, and its stars go to that volcano" {
  set_time_limit(120s)
  tab = at_sunset("step_-13.61.14.22_3.93.12.30_-26.136.14.37")
  expect tab.texts(css(".cell-thrill"))[9] == "91"
  expect verdicts(tab) == ["met", "missed", "met"]
  expect tab.texts(css(".remark"))[0].starts_with("Bruno wanted 9 more thrill.")
  expect tab.texts(css(".earned")) == ["", "★★", ""]
}

test "an old day's advice and results keep their bends, after those have been removed" {
  set_time_limit(120s)
  tab = open_game()
  tab.click("Skip to sunset")
  wait(1s)
  (advice, results) = (tab.texts(css(".remark"))[0], tab.texts(css(".result")))
  for _ in 0..4 { tab.press("delete") }
  wait(1s)
  expect tab.count(css(".handle")) == 0
  expect "{tab.texts(css(".remark"))[0]} Fix bend 2" == "Before your change: {advice}"
  expect tab.texts(css(".result")) == results
}
