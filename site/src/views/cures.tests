// The scoreboard's advice on a spill that a slider cures.
import test_tabs { css }
import ../helpers { at_sunset, remark, send, shape, slide }
import ../rules/fixtures { mo, pip }

with test_tabs

test "a spill that only widening cures leads to the width" {
  set_time_limit(120s)
  tab = at_sunset("step_22.58.5.31_-12.108.5.26")
  expect remark(tab).contains("Widen it to 9 m.")
  tab.click("Fix bend 2")
  expect shape(tab) == ["5 m", "26°"] and tab.is_focused("Width")
}

test "where more tilt would spill Mo, the advice for Bruno leads to a width that keeps both on" {
  set_time_limit(120s)
  tab = at_sunset("step_21.70.8.21_-16.112.9.26")
  expect remark(tab) == "Bruno flew off bend 1 at 61 km/h. Widen it to 9 m. Fix bend 1"
  tab.click("Fix bend 1")
  expect tab.is_focused("Width")
  slide(tab, "Width", 9)
  tab.click("Skip to sunset")
  expect tab.texts(css(".result")).all(result => result.starts_with("Finished"))
}

test "steam is blamed before the suggestion, and the button follows the suggestion" {
  set_time_limit(120s)
  tab = at_sunset("smoky_24.60.5.0_-14.92.8.20_20.128.8.15")
  expect remark(tab)
    == "Pip flew off bend 1 at 25 km/h. The steam is to blame. "
      + "Tilt it more, to 1°, or widen it to 6 m. Fix bend 1"
  tab.click("Fix bend 1")
  expect shape(tab) == ["5 m", "0°"] and tab.is_focused("Tilt")
}

// Pip is 64 m past the bend's number, and Mo 52 m.
test "a spill that's far past its bend is after it, in the table and the advice" {
  set_time_limit(120s)
  tab = at_sunset("ember_16.86.12.26")
  results = tab.texts(css(".result"))
  expect results[pip] == "Spilled after bend 1" and results[mo] == "Spilled after bend 1"
  expect remark(tab) == "Pip flew off after bend 1 at 47 km/h. Tilt it more, to 28°. Fix bend 1"
}

// Mo is 26 m short of it.
test "a spill that's well short of its bend is before it, in the table and the advice" {
  set_time_limit(120s)
  tab = at_sunset("step_21.70.8.22_-16.112.9.26")
  expect tab.texts(css(".result"))[mo] == "Spilled before bend 1"
  expect remark(tab).contains("Mo was too slow for the bank before bend 1, and slid off")
}

test "a bank that's too steep leads to the tilt, and less of it cures the spill" {
  set_time_limit(120s)
  tab = at_sunset("ember_-9.65.5.14_8.105.8.32")
  expect remark(tab)
    == "Mo went over the edge after bend 2 at 47 km/h. Tilt it less, to 16°. Fix bend 2"
  tab.click("Fix bend 2")
  expect shape(tab) == ["8 m", "32°"] and tab.is_focused("Tilt")
  slide(tab, "Tilt", 30)
  tab.click("Skip to sunset")
  expect tab.texts(css(".result"))[mo].starts_with("Finished")
}

// Going a degree at a time, a player would be sent from 5° to 6° and back.
test "the advice names the tilt that cures, from either side of a circle" {
  set_time_limit(120s)
  tab = at_sunset("ember_15.59.13.29_16.88.14.5")
  expect remark(tab) == "Mo flew off after bend 2 at 53 km/h. Tilt it more, to 22°. Fix bend 2"
  tab.click("Fix bend 2")
  slide(tab, "Tilt", 22)
  send(tab)
  expect tab.texts(css(".result")).count(result => result.starts_with("Finished")) == 10
  slide(tab, "Tilt", 6)
  send(tab)
  expect remark(tab).ends_with(". Tilt it less, to 5°. Fix bend 2")
}
