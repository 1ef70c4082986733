// The scoreboard's advice when Bruno wanted more thrill.
import json
import test_tabs { BrowserTab, css, role, wait }
import ../helpers {
  at_sunset, code_of, nearly_won, remark, send, shape, sixteen_bends, slide, verdicts,
}
import ../rules/fixtures { bruno }
import ../rules/progress { Best, Progress }

with test_tabs

fn saved_best(tab: BrowserTab) -> Best {
  json.decode<Progress>(tab.stored(:local, "cinder-run") else "").best_on(:ember)
}

test "two nudges win the hill, each as promised, and two Undos take them back" {
  set_time_limit(120s)
  tab = at_sunset(nearly_won)
  tab.click(role(:tab, "Thrill"))
  expect remark(tab) == "Bruno wanted 3 more thrill. Narrow bend 1 by 1 m, and he gets 68. Try it"
  expect saved_best(tab) == Best { stars: 2, thrill: 0 }

  tab.click("Try it")
  expect shape(tab) == ["7 m", "24°"] and tab.is_focused("Width")
  expect not tab.is_visible("Try it") and tab.is_visible("Send the riders")
  send(tab)
  expect tab.texts(css(".share")) == ["14 (+1)", "28", "16", "10"]
  expect remark(tab) == "Bruno wanted 2 more thrill. Tilt bend 4 by 3° more, and he gets 70. Try it"

  // The trial that gave 70 has earned nothing.
  expect verdicts(tab) == ["met", "missed", "met"]
    and saved_best(tab) == Best { stars: 2, thrill: 0 }
  tab.press_in("Try it", "enter")
  expect shape(tab) == ["7 m", "15°"] and tab.is_focused("Tilt")
  tab.press("s")
  wait(1s)
  expect tab.texts(css(".share")) == ["14", "28", "16", "12 (+2)"]
  expect tab.is_visible("Little Ember is yours!")
    and saved_best(tab) == Best { stars: 3, thrill: 70 }

  tab.click("Undo")
  tab.click("Undo")
  expect code_of(tab) == nearly_won
}

test "a move can be tried, but only while the course is the one that was advised on" {
  set_time_limit(120s)
  tab = at_sunset("ember_-7.58.12.17_10.115.11.31")
  words = "Bruno wanted 40 more thrill. Move bend 2 right by 2 m, and he gets 36."
  slide(tab, "Tilt", 18)
  expect remark(tab) == "Before your change: {words}"
  tab.click("Undo")
  expect remark(tab) == "{words} Try it"
  tab.click("Try it")
  expect tab.is_focused("Bend 2") and shape(tab) == ["11 m", "31°"]
  expect code_of(tab) == "ember_-7.58.12.17_12.115.11.31"
}

test "there's no button when no nudge helps" {
  set_time_limit(120s)
  (code, more) = each(("step_21.69.8.23_-20.114.5.24", 29), ("ember", 70))
  expect remark(at_sunset(code))
    == "Bruno wanted {more} more thrill. No small change adds any safely. Try another line."
}

// The trials run as Wasm, and the day that's sent as JavaScript. A search for the longest trials
// found the second course.
test "on a long course too, the day that's sent has the thrill that was promised" {
  set_time_limit(120s)
  tab = at_sunset(
    each(
      sixteen_bends,
      "smoky_3.28.9.-4_-8.38.12.8_11.48.12.-1_6.58.8.-4_27.68.11.5_15.78.12.5_25.88.8.-4_13.98.13.2"
        + "_19.108.6.-4_7.118.12.17_16.126.11.-1_2.136.10.-1_14.146.13.-4",
    )
  )

  (promise, before) = (remark(tab), tab.texts(css(".result")))
  tab.click("Try it")
  send(tab)
  expect promise.ends_with("and he gets {tab.texts(css(".cell-thrill"))[bruno]}. Try it")
  for position, result in tab.texts(css(".result")) {
    expect result.starts_with("Finished") or not before[position].starts_with("Finished")
  }
}
