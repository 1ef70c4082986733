import json
import test_tabs { BrowserTab, css, role, wait }
import ../rules/fixtures { bruno, mo, pip }
import ../rules/progress { Best, Progress }
import ../helpers {
  at_sunset, bank_the_bends, code_of, nearly_won, open_game, remark, send, shape, sixteen_bends,
  slide, stars_shown,
}

with test_tabs

fn verdicts(tab: BrowserTab) -> List<Text> { tab.texts(css(".verdict")) }

test "the first day says what went wrong, and leads to the bend at fault" {
  tab = open_game()
  expect verdicts(tab) == ["open", "open", "open"]
  tab.click("Skip to sunset")
  expect verdicts(tab) == ["met", "missed", "missed"]
  wait(1s)
  expect remark(tab).contains("Bruno flew off bend 2")
  tab.click("Fix bend 2")
  expect shape(tab) == ["8 m", "18°"] and tab.is_focused("Tilt")
}

test "a changed course has earned nothing yet, and its old advice says that it's old" {
  tab = open_game()
  tab.click("Skip to sunset")
  slide(tab, "Tilt", 30)
  wait(1s)
  expect verdicts(tab) == ["open", "open", "open"]
  expect remark(tab).contains("Before your change: Bruno flew off")
}

test "banking the first course wins the hill, and leads to the next" {
  set_time_limit(120s)
  tab = open_game()
  bank_the_bends(tab)
  tab.click("Skip to sunset")
  expect verdicts(tab) == ["met", "met", "met"] and tab.is_visible("Little Ember is yours!")
  tab.click("On to Giant's Step")
  expect verdicts(tab) == ["open", "open", "open"]
  expect tab.is_visible("Bruno finishes with 100 thrill")
}

test "a perfect day on the last volcano has no button after it" {
  set_time_limit(120s)
  tab = at_sunset("smoky_21.43.5.26_-3.88.4.31_19.126.4.34")
  expect remark(tab) == "Old Smoky is yours! A perfect day. Bruno's record here is 146 thrill."
  expect stars_shown(tab) == [0, 0, 3]
}

test "a course through lava spills everyone, and the advice leads to the bend's handle" {
  set_time_limit(120s)
  tab = at_sunset("smoky_0.62.8.10")
  expect tab.texts(css(".result")) == List.filled(10, "Spilled at bend 1")
  expect remark(tab)
    == "Pip bailed out at the lava near bend 1. Steer the course round it. Move bend 1"
  tab.click("Move bend 1")
  expect tab.is_focused("Bend 1")
}

test "a stall names a move that can be tried, and one Undo puts it back" {
  set_time_limit(120s)
  tab = open_game()
  tab.click("Giant's Step")
  expect remark(tab).contains("flat terrace")
  tab.click("Skip to sunset")
  expect tab.texts(css(".result"))[pip] == "Stalled after bend 2"
  expect tab.texts(css(".result"))[bruno] == "Spilled at bend 2"
  wait(1s)
  advice = "Pip ran out of speed after bend 2. Move bend 1 left by 2 m, and Pip finishes."
  expect remark(tab) == "{advice} Try it"

  tab.click("Edit bend 3")
  tab.click("Try it")
  expect tab.is_focused("Bend 1") and shape(tab) == ["9 m", "25°"]
  expect remark(tab) == "Before your change: {advice}"
  expect code_of(tab) == "step_17.52.9.25_-17.86.8.15_26.124.8.15"
  send(tab)
  expect tab.texts(css(".result"))[pip].starts_with("Finished")
  tab.click("Undo")
  expect code_of(tab) == "step_19.52.9.25_-17.86.8.15_26.124.8.15" and tab.is_disabled("Undo")
}

test "a move that only gets a stalled rider closer says by how much" {
  set_time_limit(120s)
  (code, place, move, meters, moved) = each(
    (
      "ember_20.55.6.30_-21.82.9.28_6.116.10.34",
      "near bend 2",
      "1 left",
      65,
      "ember_18.55.6.30_-21.82.9.28_6.116.10.34",
    ),
    (
      "ember_20.49.7.29_-20.91.9.28_24.115.8.17",
      "after bend 2",
      "2 right",
      3,
      "ember_20.49.7.29_-18.91.9.28_24.115.8.17",
    ),
    ("ember_60.100.14.0", "after bend 1", "1 left", 3, "ember_58.100.14.0"),
  )

  tab = at_sunset(code)
  expect remark(tab)
    == "Pip ran out of speed {place}. Move bend {move} by 2 m, "
      + "and Pip gets {meters} m closer to the finish. Try it"
  tab.click("Try it")
  expect code_of(tab) == moved
}

// Reads the end of Pip's curve off the speed chart, whose plot is 380 wide.
fn pips_meters_short(tab: BrowserTab) -> Int {
  tab.click(role(:tab, "Speeds"))
  label = tab.texts(css("svg text")).first_where(it => it.starts_with("Finish, ")) else ""
  length = label.words().list()[1].to_float() else panic("the finish has no distance")
  points = tab.attribute(css(".curve:first-of-type polyline"), "points") else ""
  (x, _) = (points.cut_last(' ').1 else "").cut(',')
  share = (x.to_float() else panic("the curve has no end")) / 380.0
  (length * (1.0 - share)).ceil().to_int_clamped()
}

// The trials run as Wasm, and the day that's sent as JavaScript.
test "the day that's sent after a move ends as much closer as was promised" {
  set_time_limit(120s)
  tab = at_sunset("ember_20.55.6.30_-21.82.9.28_6.116.10.34")
  expect remark(tab).contains("65 m closer") and pips_meters_short(tab) == 104
  tab.click("Try it")
  send(tab)
  expect remark(tab).starts_with("Pip was too slow for the bank") and pips_meters_short(tab) == 39
}

test "a stall that no move helps leads to the bend's handle, since no slider would cure it" {
  set_time_limit(120s)
  tab = at_sunset("ember_-51.117.11.4")
  expect remark(tab)
    == "Pip ran out of speed after bend 1. Point that stretch more steeply downhill. Move bend 1"
  tab.click("Move bend 1")
  expect tab.is_focused("Bend 1")
}

test "no move is named for a boulder, or for a spill that a slider cures" {
  set_time_limit(120s)
  (code, words) = each(
    ("step_0.58.8.10", "Pip hit a boulder near bend 1. Steer the course round it. Move bend 1"),
    (
      "ember_11.44.8.24_-15.72.8.18_19.102.7.6_-12.130.7.6",
      "Bruno flew off bend 2 at 56 km/h. Tilt it more, to 29°. Fix bend 2",
    ),
  )

  expect remark(at_sunset(code)) == words
}

test "a spill that only widening cures leads to the width" {
  set_time_limit(120s)
  tab = at_sunset("step_22.58.5.31_-12.108.5.26")
  expect remark(tab).contains("Widen it to 9 m.")
  tab.click("Fix bend 2")
  expect shape(tab) == ["5 m", "26°"] and tab.is_focused("Width")
}

test "a spill that neither slider cures names a move, which may be of the bend above" {
  set_time_limit(120s)
  tab = at_sunset("smoky_20.58.9.25_-14.90.8.25_20.128.8.15")
  expect remark(tab)
    == "Bruno flew off bend 3 at 57 km/h. Move bend 2 left by 2 m, "
      + "and Bruno gets 3 m closer to the finish. Try it"
  tab.click("Try it")
  expect tab.is_focused("Bend 2") and shape(tab) == ["8 m", "25°"]
  expect code_of(tab) == "smoky_20.58.9.25_-16.90.8.25_20.128.8.15"
}

test "a spill that no slider or move helps leads to the bend's handle" {
  set_time_limit(120s)
  tab = at_sunset("smoky_19.60.8.8_-11.107.11.-1")
  expect remark(tab) == "Bruno flew off bend 1 at 68 km/h. Move the bend. Move bend 1"
  tab.click("Move bend 1")
  expect tab.is_focused("Bend 1")
}

test "where more tilt would spill Mo, the advice for Bruno leads to a width that keeps both on" {
  set_time_limit(120s)
  tab = at_sunset("step_21.70.8.21_-16.112.9.26")
  expect remark(tab) == "Bruno flew off bend 1 at 61 km/h. Widen it to 9 m. Fix bend 1"
  tab.click("Fix bend 1")
  expect tab.is_focused("Width")
  slide(tab, "Width", 9)
  tab.click("Skip to sunset")
  expect tab.texts(css(".result")).all(result => result.starts_with("Finished"))
}

test "a winning day's advice doesn't lose the hill, and its button leads to the next" {
  set_time_limit(120s)
  tab = at_sunset("step_-13.60.6.17_3.95.5.29_-25.136.4.36")
  expect remark(tab)
    == "Giant's Step is yours! Kofi flew off bend 1 at 55 km/h. Move bend 1 down by 2 m, "
      + "and Kofi gets 2 m closer to the finish. On to Old Smoky"
}

test "steam is blamed before the suggestion, and the button follows the suggestion" {
  set_time_limit(120s)
  tab = at_sunset("smoky_24.60.5.0_-14.92.8.20_20.128.8.15")
  expect remark(tab)
    == "Pip flew off bend 1 at 25 km/h. The steam is to blame. "
      + "Tilt it more, to 1°, or widen it to 6 m. Fix bend 1"
  tab.click("Fix bend 1")
  expect shape(tab) == ["5 m", "0°"] and tab.is_focused("Tilt")
}

// Pip is 64 m past the bend's number, and Mo 52 m.
test "a spill that's far past its bend is after it, in the table and the advice" {
  set_time_limit(120s)
  tab = at_sunset("ember_16.86.12.26")
  results = tab.texts(css(".result"))
  expect results[pip] == "Spilled after bend 1" and results[mo] == "Spilled after bend 1"
  expect remark(tab) == "Pip flew off after bend 1 at 47 km/h. Tilt it more, to 28°. Fix bend 1"
}

// Mo is 26 m short of it.
test "a spill that's well short of its bend is before it, in the table and the advice" {
  set_time_limit(120s)
  tab = at_sunset("step_21.70.8.22_-16.112.9.26")
  expect tab.texts(css(".result"))[mo] == "Spilled before bend 1"
  expect remark(tab).contains("Mo was too slow for the bank before bend 1, and slid off")
}

test "a bank that's too steep leads to the tilt, and less of it cures the spill" {
  set_time_limit(120s)
  tab = at_sunset("ember_-9.65.5.14_8.105.8.32")
  expect remark(tab)
    == "Mo went over the edge after bend 2 at 47 km/h. Tilt it less, to 16°. Fix bend 2"
  tab.click("Fix bend 2")
  expect shape(tab) == ["8 m", "32°"] and tab.is_focused("Tilt")
  slide(tab, "Tilt", 30)
  tab.click("Skip to sunset")
  expect tab.texts(css(".result"))[mo].starts_with("Finished")
}

// Going a degree at a time, a player would be sent from 5° to 6° and back.
test "the advice names the tilt that cures, from either side of a circle" {
  set_time_limit(120s)
  tab = at_sunset("ember_15.59.13.29_16.88.14.5")
  expect remark(tab) == "Mo flew off after bend 2 at 53 km/h. Tilt it more, to 22°. Fix bend 2"
  tab.click("Fix bend 2")
  slide(tab, "Tilt", 22)
  send(tab)
  expect tab.texts(css(".result")).count(result => result.starts_with("Finished")) == 10
  slide(tab, "Tilt", 6)
  send(tab)
  expect remark(tab).ends_with(". Tilt it less, to 5°. Fix bend 2")
}

test "while the advice is worked out, neither an earlier day's nor a perfect day is shown" {
  set_time_limit(120s)
  tab = at_sunset("ember_-9.65.5.14_8.105.8.32")
  tab.click("Fix bend 2")
  slide(tab, "Tilt", -10)
  tab.click("Skip to sunset")
  expect remark(tab) == "Working out what would help…"
  wait(1s)
  expect remark(tab).contains("Tilt it more")
}

test "a day that's sent while another's advice is worked out gets its own advice" {
  set_time_limit(120s)
  tab = open_game(code: "ember_-9.65.5.14_8.105.8.32")
  tab.click("Skip to sunset")
  always(
    () => not remark(tab).contains("Tilt it less"),
    () => {
      tab.click("Edit bend 2")
      slide(tab, "Tilt", -10)
      send(tab)
    },
  )

  expect remark(tab).contains("Tilt it more")
}

// Searches for long days with no cure found these. They take 59 and 66 trials of all ten riders,
// and then eight for the moves.
test "the slowest advice that's known is worked out in full" {
  set_time_limit(120s)
  (code, speed, meters) = each(
    ("ember_24.37.10.15_-16.71.5.17_21.101.5.16_-18.140.11.-2", 45, 1),
    ("ember_24.33.5.26_-17.70.6.24_21.101.6.25_-17.138.4.13", 52, 3),
  )

  expect remark(at_sunset(code))
    == "Bruno flew off bend 4 at {speed} km/h. Move bend 4 right by 2 m, "
      + "and Bruno gets {meters} m closer to the finish. Try it"
}

// Everyone finishes here, and Bruno's 91 thrill would be enough on Little Ember.
test "a day is judged by its own volcano's thrill, and its stars go to that volcano" {
  set_time_limit(120s)
  tab = at_sunset("step_-13.61.14.22_3.93.12.30_-26.136.14.37")
  expect tab.texts(css(".cell-thrill"))[bruno] == "91"
  expect verdicts(tab) == ["met", "missed", "met"]
  expect remark(tab).starts_with("Bruno wanted 9 more thrill.")
  expect stars_shown(tab) == [0, 2, 0]
}

test "an old day's advice and results keep their bends, after those have been removed" {
  set_time_limit(120s)
  tab = open_game()
  send(tab)
  (advice, results) = (remark(tab), tab.texts(css(".result")))
  for _ in 0..4 { tab.press("delete") }
  wait(1s)
  expect tab.count(css(".handle")) == 0
  expect "{remark(tab)} Fix bend 2" == "Before your change: {advice}"
  expect tab.texts(css(".result")) == results
}

fn saved_best(tab: BrowserTab) -> Best {
  json.decode<Progress>(tab.stored(:local, "cinder-run") else "").best_on(:ember)
}

test "two nudges win the hill, each as promised, and two Undos take them back" {
  set_time_limit(120s)
  tab = at_sunset(nearly_won)
  tab.click(role(:tab, "Thrill"))
  expect remark(tab) == "Bruno wanted 3 more thrill. Narrow bend 1 by 1 m, and he gets 68. Try it"
  expect saved_best(tab) == Best { stars: 2, thrill: 0 }

  tab.click("Try it")
  expect shape(tab) == ["7 m", "24°"] and tab.is_focused("Width")
  expect not tab.is_visible("Try it") and tab.is_visible("Send the riders")
  send(tab)
  expect tab.texts(css(".share")) == ["14 (+1)", "28", "16", "10"]
  expect remark(tab) == "Bruno wanted 2 more thrill. Tilt bend 4 by 3° more, and he gets 70. Try it"

  // The trial that gave 70 has earned nothing.
  expect verdicts(tab) == ["met", "missed", "met"]
    and saved_best(tab) == Best { stars: 2, thrill: 0 }
  tab.press_in("Try it", "enter")
  expect shape(tab) == ["7 m", "15°"] and tab.is_focused("Tilt")
  tab.press("s")
  wait(1s)
  expect tab.texts(css(".share")) == ["14", "28", "16", "12 (+2)"]
  expect tab.is_visible("Little Ember is yours!")
    and saved_best(tab) == Best { stars: 3, thrill: 70 }

  tab.click("Undo")
  tab.click("Undo")
  expect code_of(tab) == nearly_won
}

test "a move can be tried, but only while the course is the one that was advised on" {
  set_time_limit(120s)
  tab = at_sunset("ember_-7.58.12.17_10.115.11.31")
  words = "Bruno wanted 40 more thrill. Move bend 2 right by 2 m, and he gets 36."
  slide(tab, "Tilt", 18)
  expect remark(tab) == "Before your change: {words}"
  tab.click("Undo")
  expect remark(tab) == "{words} Try it"
  tab.click("Try it")
  expect tab.is_focused("Bend 2") and shape(tab) == ["11 m", "31°"]
  expect code_of(tab) == "ember_-7.58.12.17_12.115.11.31"
}

test "there's no button when no nudge helps" {
  set_time_limit(120s)
  (code, more) = each(("step_21.69.8.23_-20.114.5.24", 29), ("ember", 70))
  expect remark(at_sunset(code))
    == "Bruno wanted {more} more thrill. No small change adds any safely. Try another line."
}

test "an earlier day's nudge isn't offered while the next is worked out" {
  set_time_limit(120s)
  tab = at_sunset(nearly_won)
  tab.click("Try it")
  tab.click("Skip to sunset")
  expect remark(tab) == "Working out what would help…"
}

// The trials run as Wasm, and the day that's sent as JavaScript. A search for the longest trials
// found the second course.
test "on a long course too, the day that's sent has the thrill that was promised" {
  set_time_limit(120s)
  tab = at_sunset(
    each(
      sixteen_bends,
      "smoky_3.28.9.-4_-8.38.12.8_11.48.12.-1_6.58.8.-4_27.68.11.5_15.78.12.5_25.88.8.-4_13.98.13.2"
        + "_19.108.6.-4_7.118.12.17_16.126.11.-1_2.136.10.-1_14.146.13.-4",
    )
  )

  (promise, before) = (remark(tab), tab.texts(css(".result")))
  tab.click("Try it")
  send(tab)
  expect promise.ends_with("and he gets {tab.texts(css(".cell-thrill"))[bruno]}. Try it")
  for position, result in tab.texts(css(".result")) {
    expect result.starts_with("Finished") or not before[position].starts_with("Finished")
  }
}
