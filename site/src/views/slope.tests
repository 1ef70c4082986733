import test_tabs { BrowserTab, css, open_blank_tab }
import ../helpers {
  drag_through, handles, hill_top, is_untouched, middle_of, open_game, open_on_a_phone, pinch,
  pixel_of, point_to, saved_course, selected_number, shape, shows, swipe,
}
import ../rules/point { Point, point }

with test_tabs

const at_first: List<(Int, Int)> = [(11, 44), (-15, 72), (19, 102), (-12, 130)]

test "dragging a bend moves it and selects it, and is one step to undo" {
  tab = open_game()
  drag_through(tab, [(-15, 72), (-20, 75), (-30, 80)])
  tab.pointer_up()
  expect handles(tab) == [(11, 44), (-30, 80), (19, 102), (-12, 130)]
  expect shape(tab) == ["8 m", "18°"]
  tab.press("ctrl+z")
  expect handles(tab) == at_first and tab.is_disabled("Undo")
}

test "a click on a bend only selects it" {
  tab = open_game()
  tab.click("Bend 3")
  expect shape(tab) == ["7 m", "6°"] and handles(tab) == at_first and tab.is_disabled("Undo")
}

test "a click on the slope adds a bend, or says why it can't" {
  tab = open_game()
  drag_through(tab, [(30, 88)])
  tab.pointer_up()
  expect handles(tab) == [(11, 44), (-15, 72), (30, 88), (19, 102), (-12, 130)]
  expect shape(tab) == ["8 m", "20°"]
  drag_through(tab, [(-40, 90)])
  tab.pointer_up()
  expect handles(tab).size == 5 and tab.has_text(css(".toast"), "already a bend at that height")
}

test "a click on the sky does nothing" {
  tab = open_game()
  tab.point_at(css(".slope"), 40.0, 40.0)
  tab.pointer_down()
  tab.pointer_up()
  expect handles(tab) == at_first
}

test "a stroke down the slope draws a new course" {
  tab = open_game()
  drag_through(tab, [(0, 20), (-20, 60), (0, 85), (25, 110), (0, 154)])
  tab.pointer_up()
  expect handles(tab) == [(-20, 60), (25, 110)]
}

test "Escape calls off a drag, and the rest of that drag is ignored" {
  tab = open_game()
  drag_through(tab, [each((-15, 72), (30, 60)), (-30, 80)])
  expect handles(tab) != at_first
  tab.press("escape")
  point_to(tab, -35, 85)
  tab.pointer_up()
  expect handles(tab) == at_first and tab.is_disabled("Undo")
}

test "a bend that's deleted while it's held stays deleted" {
  tab = open_game()
  drag_through(tab, [(-12, 130), (-25, 135)])
  tab.press("delete")
  point_to(tab, -35, 140)
  tab.pointer_up()
  expect handles(tab) == at_first[..3]
}

test "the arrow keys move a bend" {
  tab = open_game()
  tab.press_in("Bend 2", "left")
  tab.press("shift+down")
  expect handles(tab)[1] == (-16, 77)
}

test "a second finger doesn't take over a drag, and a touch that's canceled changes nothing" {
  tab = open_blank_tab()
  tab.add_touch_screen()
  tab.visit("/")
  (bend, aside, elsewhere) =
    (pixel_of(tab, point(19, 102)), pixel_of(tab, point(30, 100)), pixel_of(tab, point(-40, 115)))
  tab.finger_down(css(".slope"), bend.x, bend.y)
  tab.finger_move(css(".slope"), aside.x, aside.y)
  tab.finger_down(css(".slope"), elsewhere.x, elsewhere.y, finger: 2)
  tab.finger_up(finger: 2)
  expect handles(tab) == [(11, 44), (-15, 72), (30, 100), (-12, 130)]
  tab.cancel_touch()
  expect handles(tab) == at_first
}

// The swipe is clear of the numbers.
fn swipe_up_the_hill(tab: BrowserTab) { swipe(tab, css(".slope"), point(80, 300), point(0, -200)) }

test "a swipe up the hill scrolls the page, and leaves the course alone" {
  set_time_limit(120s)
  tab = open_on_a_phone()
  before = hill_top(tab)
  swipe_up_the_hill(tab)
  expect is_untouched(tab) and hill_top(tab) < before - 100.0
}

// Both fingers are clear of the numbers.
fn pinch_the_hill(tab: BrowserTab) {
  pinch(tab, [(css(".slope"), point(80, 180)), (css(".slope"), point(80, 220))], point(0, -70))
}

test "a pinch on the hill leaves the course alone" {
  set_time_limit(120s)
  tab = open_on_a_phone()
  pinch_the_hill(tab)
  expect is_untouched(tab)
}

fn is_draw_on(tab: BrowserTab) -> Bool { tab.attribute("Draw", "aria-pressed") == "true" }

test "after Draw, a finger draws one stroke as a mouse would, and the next swipe scrolls" {
  set_time_limit(120s)
  tab = open_on_a_phone()
  tab.point_at(css(".slope"), 80.0, 300.0)
  tab.pointer_down()
  tab.point_at(css(".slope"), 80.0, 100.0)
  tab.pointer_up()
  drawn = saved_course(tab)
  expect drawn.bends.size == 1
  tab.tap("Undo")
  expect is_untouched(tab) and not is_draw_on(tab)

  before = hill_top(tab)
  tab.tap("Draw")
  expect is_draw_on(tab)
  swipe_up_the_hill(tab)
  expect saved_course(tab) == drawn and shows(tab, drawn)
  expect hill_top(tab) == before and not is_draw_on(tab)
  swipe(tab, css(".slope"), point(300, 300), point(0, -200))
  expect saved_course(tab) == drawn and hill_top(tab) < before - 100.0
  tab.tap("Undo")
  expect is_untouched(tab)
}

test "Draw goes off if it's pressed again, or if its stroke is canceled" {
  set_time_limit(120s)
  tab = open_on_a_phone()
  tab.tap("Draw")
  if each(true, false) {
    tab.tap("Draw")
  } else {
    tab.finger_down(css(".slope"), 80.0, 300.0)
    tab.finger_move(css(".slope"), 80.0, 100.0)
    tab.cancel_touch()
  }

  expect not is_draw_on(tab)
  swipe_up_the_hill(tab)
  expect is_untouched(tab)
}

test "a pinch on the open slope draws nothing, and leaves Draw on" {
  set_time_limit(120s)
  tab = open_on_a_phone()
  tab.tap("Draw")
  pinch_the_hill(tab)
  expect is_untouched(tab) and is_draw_on(tab)
}

test "a finger taps the slope or drags a number with or without Draw, and leaves it as it was" {
  set_time_limit(120s)
  (tab, is_on) = (open_on_a_phone(), each(false, true))
  if is_on { tab.tap("Draw") }
  swipe(tab, css(".slope"), pixel_of(tab, point(-40, 88)), point(0, 0))
  from = pixel_of(tab, point(-12, 130))
  swipe(tab, css(".slope"), from, pixel_of(tab, point(-12, 115)) - from)
  expect handles(tab) == [(11, 44), (-15, 72), (-40, 88), (19, 102), (-12, 115)]
  expect is_draw_on(tab) == is_on
}

test "a tap on the slope that slips 8 px adds a bend where it landed" {
  set_time_limit(120s)
  tab = open_on_a_phone()
  swipe(tab, css(".slope"), pixel_of(tab, point(-30, 88)), point(8, 0))
  expect handles(tab) == [(11, 44), (-15, 72), (-30, 88), (19, 102), (-12, 130)]
}

// On this screen, 30 px is 11 m.
test "a tap on a number that slips 8 px only selects it, and a drag of 30 px moves it" {
  set_time_limit(120s)
  tab = open_on_a_phone()
  swipe(tab, css(".slope"), middle_of(tab, 2), point(8, 0))
  expect shape(tab) == ["8 m", "18°"] and is_untouched(tab)
  swipe(tab, css(".slope"), middle_of(tab, 2), point(30, 0))
  expect handles(tab)[1].0 == -4
}

// Returns the number of the bend that's then selected.
fn press_at(tab: BrowserTab, pixel: Point) -> Int {
  tab.point_at(css(".slope"), pixel.x, pixel.y)
  tab.pointer_down()
  tab.pointer_up()
  selected_number(tab)
}

test "on a phone, pressing a number takes that bend, and not the next one down" {
  set_time_limit(120s)
  tab = open_on_a_phone(code: "step_10.70.8.20_10.82.6.10", height: 800)
  tab.click("Edit bend 2")
  expect press_at(tab, middle_of(tab, 1)) == 1
}

// A number is 24 pixels across. These bends are from 8 m to 20 m apart, so some of them overlap.
test "a press on a number takes a bend that's drawn there, and the selected one is on top" {
  set_time_limit(240s)
  tab = open_on_a_phone(
    code: "step_10.50.8.20_10.70.8.20_10.78.8.20_12.86.8.20_6.98.8.20",
    height: 800,
  )
  if each(false, true) {
    // The numbers are faint while a day is under way.
    tab.click("Send the riders")
    tab.click("Pause")
  }

  numbers = [1, 2, 3, 4, 5]
  middles = numbers.map(number => middle_of(tab, number))
  var selected = 1
  for middle in middles {
    for (right, down) in [(0, -9), (-9, 0), (0, 0), (9, 0), (0, 9)] {
      pixel = middle + point(right, down)
      distances = middles.map(other => other.distance_to(pixel))
      taken = press_at(tab, pixel)
      expect distances[taken - 1] < 13.0
      if distances[selected - 1] < 11.0 { expect taken == selected }
      selected = taken
    }
  }

  for number in numbers {
    tab.click("Edit bend {number}")
    expect press_at(tab, middles[number - 1]) == number
  }

  // A finger that only just misses still takes the bend.
  expect press_at(tab, middles[0] + point(16, 0)) == 1 and tab.count(css(".handle")) == 5
}
