import test_tabs { css }
import ./helpers { color_on, open_game }
import ./rules/point { Point, point }

with test_tabs

test "the page opens on a volcano under a blue sky" {
  tab = open_game()
  sky = tab.color_at(css("#morning"), 5.0, 5.0)
  expect sky.b > sky.r + 50
  ground = color_on(tab, "morning", point(0, 90))
  expect ground.r > ground.b + 30
}

// The second bend is 8 m wide and turns at x = -15, so its bank starts at x = -19.
test "a bend is drawn at its width, with its bank on the outside" {
  tab = open_game()
  expect [-18, -15, -12].all(x => color_on(tab, "course", point(x, 72)).a == 255)
  expect color_on(tab, "course", point(-10, 72)).a == 0
  expect color_on(tab, "course", point(-21, 72)).a == 0
  expect color_on(tab, "course", Point { x: -19.6, y: 72.0 }).g > 130
}

test "each volcano has its own obstacles" {
  set_time_limit(120s)
  tab = open_game()
  tab.click("Old Smoky")
  expect color_on(tab, "course", point(38, 100), volcano: :smoky).r == 255
  tab.click("Giant's Step")
  expect color_on(tab, "course", point(38, 106), volcano: :step).a == 0
  expect color_on(tab, "course", point(-30, 88), volcano: :step).a == 255
}

test "the keys send and skip, but do nothing behind the help" {
  tab = open_game()
  tab.click("How to play")
  tab.press("delete")
  tab.click("Got it")
  expect tab.count(css(".handle")) == 4
  tab.press("p")
  expect tab.is_visible("Pause")
  tab.press("s")
  expect tab.is_visible("18:00")
}

test "the page fits a phone and a small laptop, at the end of a day" {
  set_time_limit(120s)
  tab = open_game()
  tab.click("Skip to sunset")
  for width in [360, 900] {
    tab.resize(width, 700)
    expect not tab.overflows_horizontally(css("html"))
    expect not tab.overflows_horizontally(css(".logbook"))
  }
}

test "no run of clicks and keys makes the page fail" {
  set_time_limit(180s)
  open_game().run_random_steps(40)
}
