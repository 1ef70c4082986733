import test_tabs { wait }
import ../helpers { at_sunset, nearly_won, open_game, remark, send, slide }

with test_tabs

test "while the advice is worked out, neither an earlier day's nor a perfect day is shown" {
  set_time_limit(120s)
  tab = at_sunset("ember_-9.65.5.14_8.105.8.32")
  tab.click("Fix bend 2")
  slide(tab, "Tilt", -10)
  tab.click("Skip to sunset")
  expect remark(tab) == "Working out what would help…"
  wait(1s)
  expect remark(tab).contains("Tilt it more")
}

test "a day that's sent while another's advice is worked out gets its own advice" {
  set_time_limit(120s)
  tab = open_game(code: "ember_-9.65.5.14_8.105.8.32")
  tab.click("Skip to sunset")
  always(
    () => not remark(tab).contains("Tilt it less"),
    () => {
      tab.click("Edit bend 2")
      slide(tab, "Tilt", -10)
      send(tab)
    },
  )

  expect remark(tab).contains("Tilt it more")
}

// Searches for long days with no cure found these. They take 59 and 66 trials of all ten riders,
// and then eight for the moves.
test "the slowest advice that's known is worked out in full" {
  set_time_limit(120s)
  (code, speed, meters) = each(
    ("ember_24.37.10.15_-16.71.5.17_21.101.5.16_-18.140.11.-2", 45, 1),
    ("ember_24.33.5.26_-17.70.6.24_21.101.6.25_-17.138.4.13", 52, 3),
  )

  expect remark(at_sunset(code))
    == "Bruno flew off bend 4 at {speed} km/h. Move bend 4 right by 2 m, "
      + "and Bruno gets {meters} m closer to the finish. Try it"
}

test "an earlier day's nudge isn't offered while the next is worked out" {
  set_time_limit(120s)
  tab = at_sunset(nearly_won)
  tab.click("Try it")
  tab.click("Skip to sunset")
  expect remark(tab) == "Working out what would help…"
}
