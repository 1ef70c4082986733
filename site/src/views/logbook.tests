import test_tabs { css }
import ../helpers { at_sunset, color_on, open_game, slide }
import ../rules/fixtures { bruno, first_day, mo, pip }

with test_tabs

const names: List<Text> = [
  "Pip", "Hana", "Oskar", "Nell", "Dev", "Greta", "Kofi", "Yuki", "Mo", "Bruno",
]

test "the queue is listed before anyone goes" {
  tab = open_game()
  expect tab.texts(css(".rider b")) == names
  expect tab.texts(css(".result")) == List.filled(10, "Waiting")
  expect tab.texts(css(".rider small"))[bruno] == "128 kg, fearless, brakes late"
  expect tab.texts(css(".cell-start"))[bruno] == "17:00"
}

test "a whole day records each rider once, in starting order, however often it's watched" {
  tab = open_game()
  tab.click("Skip to sunset")
  tab.click("Watch again")
  tab.click("Skip to sunset")
  expect tab.texts(css(".rider b")) == names
  expect tab.texts(css(".result")) == [
    "Finished in 33.5 s", "Finished in 22.9 s", "Finished in 23.3 s", "Finished in 19.6 s",
    "Finished in 20.1 s", "Spilled at bend 3", "Spilled at bend 3", "Spilled at bend 3",
    "Finished in 27.3 s", "Spilled at bend 2",
  ]

  // Pip's best is 8.9 m/s, and Bruno's is 16.1.
  speeds = tab.texts(css(".cell-speed"))
  expect speeds[pip] == "32" and speeds[bruno] == "58"
  expect tab.texts(css(".cell-thrill")) == first_day().runs.map(run => "{run.thrill}")
}

test "a stall is marked as a mishap, just as a spill is" {
  set_time_limit(120s)
  tab = open_game()
  tab.click("Giant's Step")
  tab.click("Skip to sunset")
  mishaps = tab.texts(css(".mishap"))
  expect mishaps.has("Stalled after bend 2")
  expect mishaps == tab.texts(css(".result")).filter(result => not result.starts_with("Finished"))
}

test "no result is given away before its run ends" {
  tab = open_game()
  tab.click("Send the riders")
  slide(tab, "Time of day", 100)
  expect tab.texts(css(".result"))[..2] == ["On the way…", "Waiting"]
  expect tab.texts(css(".cell-speed")).all(speed => speed.is_empty())
}

test "a day that's cut short by an edit still records everyone" {
  tab = open_game()
  tab.click("Send the riders")
  slide(tab, "Tilt", 45)
  expect tab.texts(css(".result"))[bruno] == "Spilled at bend 2"
}

test "picking out a rider shows where they braked, until they're picked again" {
  tab = open_game()
  tab.click("Skip to sunset")
  trail = first_day().runs[mo].trail
  braking = List.filled_by(trail.size / 3, i => trail[3 * i]).first_where(sled => sled.is_braking)
    else panic("Mo never brakes")
  tab.click("Pick out Mo")
  bead = color_on(tab, "trails", braking.place)
  expect min(bead.r, min(bead.g, bead.b)) == 255 and tab.is_visible("Where Mo braked")
  tab.click("Pick out Mo")
  expect color_on(tab, "trails", braking.place) != bead and not tab.is_visible("Where Mo braked")
}

test "the longest result can be read to its end, at any width" {
  set_time_limit(120s)
  tab = at_sunset(
    "ember_1.26.14.3_0.34.14.0_0.42.14.2_-2.50.14.0_1.58.14.0_-2.66.14.2_-2.74.14.2_-2.82.14.4"
      + "_-2.90.14.1_0.98.14.5_-1.106.14.1_34.146.4.44"
  )

  expect tab.texts(css(".result"))[pip] == "Spilled before bend 12"
  for width in [1280, 360, 500, 860, 1920] {
    tab.resize(width, 800)
    expect not tab.overflows_horizontally(css("tbody tr:first-child .result"))
    expect not tab.overflows_horizontally(css(".logbook"))
  }
}
