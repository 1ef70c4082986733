import test_tabs { css, wait }
import ../helpers { clock, color_on, open_game, slide, stars_shown }
import ../rules/fixtures { first_day, pip }

with test_tabs

test "the day runs until it's paused, and carries on from there" {
  tab = open_game()
  wait(1s)
  expect clock(tab) == "8:00" and tab.is_disabled("Time of day")
  tab.click("Send the riders")
  wait(1s)
  tab.click("Pause")
  paused_at = clock(tab)
  wait(1s)
  expect paused_at != "8:00" and clock(tab) == paused_at
  tab.click("Carry on")
  wait(1s)
  expect clock(tab) != paused_at
}

test "the day plays twice as fast as life, or at the pace that's chosen" {
  tab = open_game()
  (presses, ticks_in_two_seconds) = each((0, 160), (1, 320), (2, 80))
  for _ in 0..presses { tab.click(css(".pace")) }
  tab.click("Send the riders")
  wait(500ms)
  before = tab.value("Time of day").to_int() else panic("the slider has no number")
  wait(2s)
  expect tab.value("Time of day") == "{before + ticks_in_two_seconds}"
}

test "the day stops at sunset, and can be watched again" {
  tab = open_game()
  tab.click("Skip to sunset")
  expect clock(tab) == "18:00" and tab.is_disabled("Skip to sunset")
  tab.click("Watch again")
  expect clock(tab) == "8:00" and tab.is_visible("Pause")
}

test "a sled is drawn where its run has got to" {
  tab = open_game()
  trail = first_day().runs[pip].trail
  tab.click("Send the riders")
  slide(tab, "Time of day", 300)
  expect color_on(tab, "sleds", trail[300].place).a == 255
  expect color_on(tab, "sleds", trail[1000].place).a == 0
}

test "changing the course ends the day, and the next starts from the morning" {
  tab = open_game()
  tab.click("Send the riders")
  slide(tab, "Time of day", 300)
  slide(tab, "Tilt", 30)
  expect color_on(tab, "sleds", first_day().runs[pip].trail[300].place).a == 0
  tab.click("Send the riders")
  expect tab.value("Time of day") == "0"
}

test "an edit shows the whole day and earns its stars, and Undo picks it up where it was" {
  tab = open_game()
  tab.click("Send the riders")
  slide(tab, "Time of day", 300)
  expect clock(tab) == "8:34"
  slide(tab, "Tilt", 30)
  results = tab.texts(css(".result"))
  expect results.count(it => it.starts_with("Finished") or it.starts_with("Spilled")) == 10
  tab.click("Undo")
  expect clock(tab) == "8:34" and tab.is_visible("Carry on")
  expect tab.texts(css(".result")) == ["On the way…"] + List<Text>.filled(9, "Waiting")
  expect stars_shown(tab) == [1, 0, 0]
}

test "the course is lit for the 14 m that Pip can see, and no further" {
  tab = open_game()
  day = first_day()
  along = day.runs[pip].trail[300].along
  tab.click("Send the riders")
  slide(tab, "Time of day", 300)
  expect color_on(tab, "sleds", day.track.place_at(along + 12.0, 0.0)).a > 0
  expect color_on(tab, "sleds", day.track.place_at(along + 16.0, 0.0)).a == 0
}
