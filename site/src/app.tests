import test_tabs { BrowserTab, css, role }
import ./helpers {
  at_sunset, color_on, handles, nearly_won, open_game, open_on_a_phone, pixel_of, remark, send,
  shape, slide, stars_shown,
}
import ./rules/fixtures { course_at }
import ./rules/point { Point, point }

with test_tabs

test "the page opens on a volcano under a blue sky" {
  tab = open_game()
  sky = tab.color_at(css("#morning"), 5.0, 5.0)
  expect sky.b > sky.r + 50
  ground = color_on(tab, "morning", point(0, 90))
  expect ground.r > ground.b + 30
}

// The second bend is 8 m wide and turns at x = -15, so its bank starts at x = -19.
test "a bend is drawn at its width, with its bank on the outside" {
  tab = open_game()
  expect [-18, -15, -12].all(x => color_on(tab, "course", point(x, 72)).a == 255)
  expect color_on(tab, "course", point(-10, 72)).a == 0
  expect color_on(tab, "course", point(-21, 72)).a == 0
  expect color_on(tab, "course", Point { x: -19.6, y: 72.0 }).g > 130
}

test "each volcano has its own obstacles" {
  set_time_limit(120s)
  tab = open_game()
  tab.click("Old Smoky")
  expect color_on(tab, "course", point(38, 100), volcano: :smoky).r == 255
  tab.click("Giant's Step")
  expect color_on(tab, "course", point(38, 106), volcano: :step).a == 0
  expect color_on(tab, "course", point(-30, 88), volcano: :step).a == 255
}

// README.md gives these six days as its example.
test "a new player who does what the advice says wins Little Ember on the sixth day" {
  set_time_limit(120s)
  tab = open_game()
  for (bend, tilt, advice) in [
    (2, 29, "Bruno flew off bend 2 at 56 km/h. Tilt it more, to 29°."),
    (3, 19, "Bruno flew off bend 3 at 51 km/h. Tilt it more, to 19°."),
    (4, 12, "Bruno flew off bend 4 at 46 km/h. Tilt it more, to 12°, or widen it to 14 m."),
  ] {
    send(tab)
    expect remark(tab) == "{advice} Fix bend {bend}"
    tab.click("Fix bend {bend}")
    slide(tab, "Tilt", tilt)
  }

  for advice in [
    "Bruno wanted 3 more thrill. Narrow bend 1 by 1 m, and he gets 68.",
    "Bruno wanted 2 more thrill. Tilt bend 4 by 3° more, and he gets 70.",
  ] {
    send(tab)
    expect remark(tab) == "{advice} Try it"
    tab.click("Try it")
  }

  send(tab)
  expect remark(tab)
    == "Little Ember is yours! A perfect day. Bruno's record here is 70 thrill. On to Giant's Step"
  expect stars_shown(tab) == [3, 0, 0]
}

test "the keys send and skip, but do nothing behind the help" {
  tab = open_game()
  tab.click("How to play")
  tab.press("delete")
  tab.click("Got it")
  expect tab.count(css(".handle")) == 4
  tab.press("p")
  expect tab.is_visible("Pause")
  tab.press("s")
  expect tab.is_visible("18:00")
}

fn tab_to(tab: BrowserTab, control: Str) {
  for _ in 0..80 {
    if tab.is_focused(control) { return }
    tab.press("tab")
  }

  panic("Tab never reaches {control}")
}

// Presses the first key for a negative count, and the second for a positive one.
fn press_times(tab: BrowserTab, count: Int, back: Str, forth: Str) {
  for _ in 0..count.abs() {
    tab.press(if count < 0 { back } else { forth })
  }
}

fn move_by(tab: BrowserTab, meters: Int, back: Str, forth: Str) {
  press_times(tab, meters / 5, "shift+{back}", "shift+{forth}")
  press_times(tab, meters % 5, back, forth)
}

test "a course can be built from nothing by the keyboard alone" {
  set_time_limit(240s)
  code = each(
    "ember_-60.148.14.-10",
    "ember_19.26.4.45_-25.34.9.0_30.42.8.20",
    "ember_9.40.7.25_-9.60.8.20_9.80.8.20_-9.100.8.20_9.120.10.18",
  )

  (_, wanted) = course_at(code)
  tab = open_game()
  for _ in 0..4 { tab.press("delete") }
  for _ in wanted.bends {
    tab_to(tab, "Add a bend")
    tab.press("enter")
  }

  // A bend can't pass its neighbor, so it may have to wait a round for that one to move.
  while handles(tab) != wanted.bends.map(bend => (Int(bend.x), Int(bend.y))) {
    before = handles(tab)
    for i, bend in wanted.bends {
      tab_to(tab, "Bend {i + 1}")
      move_by(tab, bend.y - handles(tab)[i].1, "up", "down")
      move_by(tab, bend.x - handles(tab)[i].0, "left", "right")
    }

    expect handles(tab) != before
  }

  for i, bend in wanted.bends {
    tab_to(tab, "Edit bend {i + 1}")
    tab.press("enter")
    tab_to(tab, "Width")
    press_times(tab, bend.width - 8, "left", "right")
    tab_to(tab, "Tilt")
    press_times(tab, bend.tilt - 20, "left", "right")
  }

  tab_to(tab, role(:button, "Share"))
  tab.press("enter")
  expect tab.value(css("#link")).ends_with("?run={code}")
}

test "the thrill can be read and raised by the keyboard alone" {
  set_time_limit(120s)
  tab = at_sunset(nearly_won)
  tab_to(tab, css(".legend button", text: "Thrill"))
  tab.press("enter")
  tab_to(tab, role(:tab, "Riders"))
  press_times(tab, 2, "left", "right")
  tab_to(tab, "Bend 3: 16 thrill")
  tab.press("space")
  expect shape(tab) == ["7 m", "19°"]
  tab_to(tab, "Yuki")
  tab.press("enter")
  expect tab.is_visible("Where Yuki earned thrill") and tab.has_text(css(".total"), "Yuki")
  tab_to(tab, "Try it")
  tab.press("enter")
  expect shape(tab) == ["7 m", "24°"]
  tab.press("ctrl+z")
  expect shape(tab) == ["8 m", "24°"]
}

test "the help explains the thrill" {
  tab = open_game()
  tab.click("How to play")
  expect ["Thrill tab", "Thrill view", "Try it"].all(part => tab.has_text(role(:dialog), part))
}

test "the help explains the advice on moving a bend" {
  tab = open_game()
  tab.click("How to play")
  expect tab.has_text(role(:dialog), "the 2 m move that gets that rider closest to the finish")
  expect tab.has_text(role(:dialog), "a spill that neither tilting nor widening cures by itself")
}

test "the hint and the help both say when a finger draws" {
  tab = open_game()
  rule = "A finger draws only after you press"
  expect tab.has_text(css(`[aria-label="Bends"]`), rule)
  tab.click("How to play")
  expect tab.has_text(role(:dialog), rule)
}

test "the page fits a phone and a small laptop, at the end of a day" {
  set_time_limit(120s)
  tab = open_game()
  tab.click("Skip to sunset")
  for width in [360, 900] {
    tab.resize(width, 700)
    for overlay in ["Tracks", "Packed ground", "Thrill"] {
      tab.click(css(".legend button", text: overlay))
      expect not tab.overflows_horizontally(css("html"))
      expect not tab.overflows_horizontally(css(".logbook"))
      expect tab.bounding_box(css(".ramp")).width > 40.0
      expect is_clear_of_the_gate(tab)
    }
  }
}

fn hill_size(tab: BrowserTab) -> Point {
  box = tab.bounding_box(css(".slope"))
  Point { x: box.width.round(), y: box.height.round() }
}

test "on a phone on its side, the hill fits the window and every control can be reached" {
  set_time_limit(120s)
  (width, height) = each((844, 390), (667, 375), (932, 430))
  tab = open_on_a_phone(width: width, height: height)
  expect hill_size(tab).y <= F64(height)
  controls = [
    "Old Smoky", "Draw", "Bend 1", "Bend 3", "Send the riders", "Time of day", css(".pace"),
    "Skip to sunset", "Packed ground", "Edit bend 2", "Width", "Tilt", "Add a bend", "Remove",
    role(:tab, "Speeds"), role(:button, "Undo"), role(:button, "How to play"), "Got it",
  ]

  for control in controls {
    tab.tap(control)
    expect not tab.overflows_horizontally(css("html"))
  }
}

// The hill may give up room to the heading and the buttons, but no more.
test "in any window, the hill fits, keeps its shape and isn't much smaller than it could be" {
  set_time_limit(240s)
  tab = open_on_a_phone()
  tab.click("Skip to sunset")
  for width in [320, 568, 601, 740, 860, 861, 1024, 1920] {
    for height in [280, 375, 430, 600, 1080] {
      tab.resize(width, height)
      hill = hill_size(tab)
      expect hill.y <= F64(height) and (hill.x * 0.9 - hill.y).abs() <= 1.0
      room = tab.bounding_box(css(".hillside")).width
      expect hill.x >= room - 1.0 or hill.y >= F64(height - 136)
      expect not tab.overflows_horizontally(css("html")) and is_clear_of_the_gate(tab)
    }
  }
}

test "a laptop and an upright phone show the hill at its full size" {
  expect hill_size(open_game()) == point(738, 664)
  expect hill_size(open_on_a_phone()) == point(366, 329)
}

fn is_clear_of_the_gate(tab: BrowserTab) -> Bool {
  (slope, legend) = (tab.bounding_box(css(".slope")), tab.bounding_box(css(".legend")))
  legend.y >= slope.y + slope.height or legend.x > slope.x + pixel_of(tab, point(8, 18)).x
}

test "no run of clicks and keys makes the page fail" {
  set_time_limit(180s)
  open_game().run_random_steps(40)
}
