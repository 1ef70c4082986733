import random
import test_tabs { css }
import ../helpers {
  code_of, color_on, drag_through, handles, hill_top, is_untouched, open_game, open_on_a_phone,
  pixel_on, send, shape, sixteen_bends, slide, slide_through, swipe,
}
import ../rules/course { Bend, bend_near, laid_out }
import ../rules/hill { little_ember }
import ../rules/link { code_for }
import ../rules/point { point }
import ../rules/track { survey }

with test_tabs

test "the sliders change the selected bend and no other, and the picture follows" {
  tab = open_game()
  tab.click("Edit bend 2")
  expect shape(tab) == ["8 m", "18°"] and color_on(tab, "course", point(-9, 72)).a == 0
  slide(tab, "Width", 14)
  slide(tab, "Tilt", 40)
  expect shape(tab) == ["14 m", "40°"] and color_on(tab, "course", point(-9, 72)).a == 255
  expect tab.attribute(css(".cross-section g"), "transform") == "rotate(40)"
  tab.click("Edit bend 1")
  expect shape(tab) == ["8 m", "24°"]
  expect tab.attribute(css(".cross-section g"), "transform") == "rotate(-24)"
}

test "each change is one step to undo and redo, and so is starting over" {
  tab = open_game()
  expect tab.is_disabled("Undo") and tab.is_disabled("Start over")
  slide(tab, "Width", 5)
  slide(tab, "Tilt", -10)
  tab.click("Start over")
  expect shape(tab) == ["8 m", "24°"]
  tab.click("Undo")
  expect shape(tab) == ["5 m", "-10°"]
  tab.click("Undo")
  expect shape(tab) == ["5 m", "24°"]
  tab.click("Redo")
  expect shape(tab) == ["5 m", "-10°"]
}

test "a slider that's dragged back to where it began saves nothing" {
  set_time_limit(120s)
  tab = open_game()
  slide_through(tab, "Width", [8, 10])
  tab.pointer_up()
  slide_through(tab, "Tilt", [40, 24])
  tab.pointer_up()
  tab.reload()
  expect shape(tab) == ["10 m", "24°"]
}

test "a drag of one slider straight after the other is one step to undo" {
  set_time_limit(120s)
  tab = open_game()
  slide_through(tab, "Width", [8, 10])
  tab.pointer_up()
  slide_through(tab, "Tilt", [40, 30])
  tab.pointer_up()
  expect shape(tab) == ["10 m", "30°"]
  tab.click("Undo")
  expect shape(tab) == ["10 m", "24°"]
  tab.click("Undo")
  expect is_untouched(tab)
}

test "after the advice has led to one slider, a drag of the other and back saves nothing" {
  set_time_limit(120s)
  tab = open_game()
  tab.click("Old Smoky")
  send(tab)
  tab.click("Fix bend 2")
  slide_through(tab, "Width", [14])
  expect shape(tab) == ["14 m", "20°"]
  pixel = pixel_on(tab, "Width", 8)
  tab.point_at("Width", pixel.x, pixel.y)
  tab.pointer_up()
  expect tab.is_disabled("Undo")
  tab.reload()
  tab.click("Edit bend 2")
  expect shape(tab) == ["8 m", "20°"]
}

test "a slider's drag that the system cancels changes nothing, and the keys work afterward" {
  set_time_limit(120s)
  tab = open_on_a_phone()
  (from, to) = (pixel_on(tab, "Tilt", 24), pixel_on(tab, "Tilt", 44))
  tab.finger_down("Tilt", from.x, from.y)
  tab.finger_move("Tilt", to.x, to.y)
  expect shape(tab) == ["8 m", "44°"]
  tab.cancel_touch()
  expect is_untouched(tab)
  tab.press_in("Tilt", "right")
  tab.reload()
  expect shape(tab) == ["8 m", "25°"]
}

test "Escape calls off a slider's drag, even if another button was let go on the way" {
  set_time_limit(120s)
  tab = open_game()
  slide_through(tab, "Tilt", [24, 40])
  if each(false, true) { tab.fire_event("Tilt", "mouseup") }
  tab.press("escape")
  pixel = pixel_on(tab, "Tilt", 10)
  tab.point_at("Tilt", pixel.x, pixel.y)
  tab.pointer_up()
  expect is_untouched(tab)
  tab.press_in("Tilt", "right")
  expect shape(tab) == ["8 m", "25°"]
}

test "a second finger calls off a slider's drag, even one that's on the move" {
  set_time_limit(120s)
  tab = open_on_a_phone()
  (from, to) = (pixel_on(tab, "Tilt", 24), pixel_on(tab, "Tilt", 44))
  tab.finger_down("Tilt", from.x, from.y)
  tab.finger_move("Tilt", to.x, to.y)
  expect shape(tab) == ["8 m", "44°"]
  tab.finger_down(css(".cross-section"), 10.0, 10.0, finger: 2)
  tab.finger_up(finger: 2)
  tab.finger_move("Tilt", to.x - 40.0, to.y)
  tab.finger_up()
  expect is_untouched(tab)
}

test "a key doesn't set a slider while a number is being dragged" {
  set_time_limit(120s)
  tab = open_game()
  drag_through(tab, [(11, 44), (20, 50)])
  tab.press_in("Tilt", "right")
  tab.pointer_up()
  expect handles(tab)[0] == (20, 50) and shape(tab) == ["8 m", "24°"]
}

test "a swipe up from a slider scrolls the page, and leaves the course alone" {
  set_time_limit(120s)
  tab = open_on_a_phone()
  tab.scroll_by(css(".transport"), 0.0, 400.0)
  before = hill_top(tab)
  swipe(tab, "Tilt", pixel_on(tab, "Tilt", -8), point(0, -120))
  expect is_untouched(tab) and hill_top(tab) < before - 60.0
}

test "every bend can be removed, and brought back" {
  tab = open_game()
  tab.click("Edit bend 4")
  tab.click("Remove")
  expect shape(tab) == ["7 m", "6°"] and tab.count(css(".chip")) == 3
  for _ in 0..3 { tab.click("Remove") }
  expect tab.is_visible("No bends yet")
  tab.click("Undo")
  expect shape(tab) == ["8 m", "24°"]
}

test "Undo doesn't bring one volcano's course to another" {
  tab = open_game()
  slide(tab, "Width", 5)
  tab.click("Old Smoky")
  expect tab.is_disabled("Undo") and shape(tab) == ["9 m", "25°"]
}

test "the keyboard adds a bend halfway along the longest stretch, and can move it at once" {
  tab = open_game()
  tab.press_in("Add a bend", "enter")
  expect handles(tab) == [(11, 44), (-15, 72), (2, 87), (19, 102), (-12, 130)]
  tab.press("left")
  expect handles(tab)[2] == (1, 87) and shape(tab) == ["8 m", "20°"]
}

test "Add is disabled on a full hill, and fills the only gap that there is" {
  tab = open_game(code: sixteen_bends)
  expect tab.is_disabled("Add a bend")
  tab.click("Edit bend 9")
  tab.click("Remove")
  tab.click("Add a bend")
  expect code_of(tab) == sixteen_bends.replace("_0.90.12.5_", "_0.90.8.20_")
  expect tab.is_disabled("Add a bend")
}

test "a bend on a straight is high on the same side in its cross-section as on the hill" {
  tab = open_game(code: "ember_0.80.8.30")
  expect color_on(tab, "course", point(-5, 80)).a == 255
  expect color_on(tab, "course", point(5, 80)).a == 0
  expect tab.attribute(css(".cross-section g"), "transform") == "rotate(30)"
}

// These courses wander, so they have bends that turn hard, gently and not at all.
test "every bend's cross-section leans as the track does there" {
  set_time_limit(120s)
  var dice = random.new(each(1, 2, 3)), course = laid_out([]), x = 0
  for y in 30..=140 by 10 {
    x += 4 * (dice.below(5) - 2)
    _ = course.add(Bend { ..bend_near(x, y), tilt: [-10, 15, 45][dice.below(3)] })
  }

  (tab, track) = (open_game(code: code_for(:ember, course)), survey(little_ember, course))
  for i, bend in course.bends {
    tab.click("Edit bend {i + 1}")
    is_high_on_left = track.stations[track.meter_of_bend(i)].tilt > 0.0
    degrees = if is_high_on_left { bend.tilt.abs() } else { -bend.tilt.abs() }
    expect tab.attribute(css(".cross-section g"), "transform") == "rotate({degrees})"
  }
}
