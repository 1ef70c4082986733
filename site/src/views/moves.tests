// The scoreboard's advice on moving a bend, after a stall or a spill that no slider cures.
import test_tabs { BrowserTab, css, role, wait }
import ../helpers { at_sunset, code_of, open_game, remark, send, shape }
import ../rules/fixtures { bruno, pip }

with test_tabs

test "a stall names a move that can be tried, and one Undo puts it back" {
  set_time_limit(120s)
  tab = open_game()
  tab.click("Giant's Step")
  expect remark(tab).contains("flat terrace")
  tab.click("Skip to sunset")
  expect tab.texts(css(".result"))[pip] == "Stalled after bend 2"
  expect tab.texts(css(".result"))[bruno] == "Spilled at bend 2"
  wait(1s)
  advice = "Pip ran out of speed after bend 2. Move bend 1 left by 2 m, and Pip finishes."
  expect remark(tab) == "{advice} Try it"

  tab.click("Edit bend 3")
  tab.click("Try it")
  expect tab.is_focused("Bend 1") and shape(tab) == ["9 m", "25°"]
  expect remark(tab) == "Before your change: {advice}"
  expect code_of(tab) == "step_17.52.9.25_-17.86.8.15_26.124.8.15"
  send(tab)
  expect tab.texts(css(".result"))[pip].starts_with("Finished")
  tab.click("Undo")
  expect code_of(tab) == "step_19.52.9.25_-17.86.8.15_26.124.8.15" and tab.is_disabled("Undo")
}

test "a move that only gets a stalled rider closer says by how much" {
  set_time_limit(120s)
  (code, place, move, meters, moved) = each(
    (
      "ember_20.55.6.30_-21.82.9.28_6.116.10.34",
      "near bend 2",
      "1 left",
      65,
      "ember_18.55.6.30_-21.82.9.28_6.116.10.34",
    ),
    (
      "ember_20.49.7.29_-20.91.9.28_24.115.8.17",
      "after bend 2",
      "2 right",
      3,
      "ember_20.49.7.29_-18.91.9.28_24.115.8.17",
    ),
    ("ember_60.100.14.0", "after bend 1", "1 left", 3, "ember_58.100.14.0"),
  )

  tab = at_sunset(code)
  expect remark(tab)
    == "Pip ran out of speed {place}. Move bend {move} by 2 m, "
      + "and Pip gets {meters} m closer to the finish. Try it"
  tab.click("Try it")
  expect code_of(tab) == moved
}

// Reads the end of Pip's curve off the speed chart, whose plot is 380 wide.
fn pips_meters_short(tab: BrowserTab) -> Int {
  tab.click(role(:tab, "Speeds"))
  label = tab.texts(css("svg text")).first_where(it => it.starts_with("Finish, ")) else ""
  length = label.words().list()[1].to_float() else panic("the finish has no distance")
  points = tab.attribute(css(".curve:first-of-type polyline"), "points") else ""
  (x, _) = (points.cut_last(' ').1 else "").cut(',')
  share = (x.to_float() else panic("the curve has no end")) / 380.0
  (length * (1.0 - share)).ceil().to_int_clamped()
}

// The trials run as Wasm, and the day that's sent as JavaScript.
test "the day that's sent after a move ends as much closer as was promised" {
  set_time_limit(120s)
  tab = at_sunset("ember_20.55.6.30_-21.82.9.28_6.116.10.34")
  expect remark(tab).contains("65 m closer") and pips_meters_short(tab) == 104
  tab.click("Try it")
  send(tab)
  expect remark(tab).starts_with("Pip was too slow for the bank") and pips_meters_short(tab) == 39
}

test "a stall that no move helps leads to the bend's handle, since no slider would cure it" {
  set_time_limit(120s)
  tab = at_sunset("ember_-51.117.11.4")
  expect remark(tab)
    == "Pip ran out of speed after bend 1. Point that stretch more steeply downhill. Move bend 1"
  tab.click("Move bend 1")
  expect tab.is_focused("Bend 1")
}

test "no move is named for a boulder, or for a spill that a slider cures" {
  set_time_limit(120s)
  (code, words) = each(
    ("step_0.58.8.10", "Pip hit a boulder near bend 1. Steer the course round it. Move bend 1"),
    (
      "ember_11.44.8.24_-15.72.8.18_19.102.7.6_-12.130.7.6",
      "Bruno flew off bend 2 at 56 km/h. Tilt it more, to 29°. Fix bend 2",
    ),
  )

  expect remark(at_sunset(code)) == words
}

test "a spill that neither slider cures names a move, which may be of the bend above" {
  set_time_limit(120s)
  tab = at_sunset("smoky_20.58.9.25_-14.90.8.25_20.128.8.15")
  expect remark(tab)
    == "Bruno flew off bend 3 at 57 km/h. Move bend 2 left by 2 m, "
      + "and Bruno gets 3 m closer to the finish. Try it"
  tab.click("Try it")
  expect tab.is_focused("Bend 2") and shape(tab) == ["8 m", "25°"]
  expect code_of(tab) == "smoky_20.58.9.25_-16.90.8.25_20.128.8.15"
}

test "a spill that no slider or move helps leads to the bend's handle" {
  set_time_limit(120s)
  tab = at_sunset("smoky_19.60.8.8_-11.107.11.-1")
  expect remark(tab) == "Bruno flew off bend 1 at 68 km/h. Move the bend. Move bend 1"
  tab.click("Move bend 1")
  expect tab.is_focused("Bend 1")
}
