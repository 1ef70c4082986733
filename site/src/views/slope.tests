import test_tabs { BrowserTab, css, open_blank_tab }
import ../helpers { drag_through, handles, open_game, pixel_of, point_to, shape }
import ../rules/point { point }

with test_tabs

const at_first: List<(Int, Int)> = [(11, 44), (-15, 72), (19, 102), (-12, 130)]

test "dragging a bend moves it and selects it, and is one step to undo" {
  tab = open_game()
  drag_through(tab, [(-15, 72), (-20, 75), (-30, 80)])
  tab.pointer_up()
  expect handles(tab) == [(11, 44), (-30, 80), (19, 102), (-12, 130)]
  expect shape(tab) == ["8 m", "18°"]
  tab.press("ctrl+z")
  expect handles(tab) == at_first and tab.is_disabled("Undo")
}

test "a click on a bend only selects it" {
  tab = open_game()
  tab.click("Bend 3")
  expect shape(tab) == ["7 m", "6°"] and handles(tab) == at_first and tab.is_disabled("Undo")
}

test "a click on the slope adds a bend, or says why it can't" {
  tab = open_game()
  drag_through(tab, [(30, 88)])
  tab.pointer_up()
  expect handles(tab) == [(11, 44), (-15, 72), (30, 88), (19, 102), (-12, 130)]
  expect shape(tab) == ["8 m", "20°"]
  drag_through(tab, [(-40, 90)])
  tab.pointer_up()
  expect handles(tab).size == 5 and tab.has_text(css(".toast"), "already a bend at that height")
}

test "a click on the sky does nothing" {
  tab = open_game()
  tab.point_at(css(".slope"), 40.0, 40.0)
  tab.pointer_down()
  tab.pointer_up()
  expect handles(tab) == at_first
}

test "a stroke down the slope draws a new course" {
  tab = open_game()
  drag_through(tab, [(0, 20), (-20, 60), (0, 85), (25, 110), (0, 154)])
  tab.pointer_up()
  expect handles(tab) == [(-20, 60), (25, 110)]
}

test "Escape calls off a drag, and the rest of that drag is ignored" {
  tab = open_game()
  drag_through(tab, [each((-15, 72), (30, 60)), (-30, 80)])
  expect handles(tab) != at_first
  tab.press("escape")
  point_to(tab, -35, 85)
  tab.pointer_up()
  expect handles(tab) == at_first and tab.is_disabled("Undo")
}

test "a bend that's deleted while it's held stays deleted" {
  tab = open_game()
  drag_through(tab, [(-12, 130), (-25, 135)])
  tab.press("delete")
  point_to(tab, -35, 140)
  tab.pointer_up()
  expect handles(tab) == at_first[..3]
}

test "the arrow keys move a bend" {
  tab = open_game()
  tab.press_in("Bend 2", "left")
  tab.press("shift+down")
  expect handles(tab)[1] == (-16, 77)
}

test "a second finger doesn't take over a drag, and a touch that's canceled changes nothing" {
  tab = open_blank_tab()
  tab.add_touch_screen()
  tab.visit("/")
  (bend, aside, elsewhere) =
    (pixel_of(tab, point(19, 102)), pixel_of(tab, point(30, 100)), pixel_of(tab, point(-40, 115)))
  tab.finger_down(css(".slope"), bend.x, bend.y)
  tab.finger_move(css(".slope"), aside.x, aside.y)
  tab.finger_down(css(".slope"), elsewhere.x, elsewhere.y, finger: 2)
  tab.finger_up(finger: 2)
  expect handles(tab) == [(11, 44), (-15, 72), (30, 100), (-12, 130)]
  tab.cancel_touch()
  expect handles(tab) == at_first
}

fn on_a_phone(code: Str) -> BrowserTab {
  tab = open_blank_tab()
  tab.resize(390, 800)
  tab.visit("/?run={code}")
  tab
}

// Presses this many pixels to the right of a number's middle, and below it.
fn press_number(tab: BrowserTab, number: Int, right: F64, down: F64) {
  (box, slope) = (tab.bounding_box("Bend {number}"), tab.bounding_box(css(".slope")))
  (x, y) = (box.x + box.width / 2.0 - slope.x, box.y + box.height / 2.0 - slope.y)
  tab.point_at(css(".slope"), x + right, y + down)
  tab.pointer_down()
  tab.pointer_up()
}

test "on a phone, pressing a number takes that bend, and not the next one down" {
  set_time_limit(120s)
  tab = on_a_phone("step_10.70.8.20_10.82.6.10")
  tab.click("Edit bend 2")
  press_number(tab, 1, 0.0, 0.0)
  expect shape(tab) == ["8 m", "20°"]
}
