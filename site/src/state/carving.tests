import random
import test_tabs { BrowserTab, css, role }
import ../helpers {
  handles, is_untouched, open_game, open_on_a_phone, pinch, pixel_of, pixel_on, saved_course, shape,
  shows, swipe,
}
import ../rules/course { Course }
import ../rules/point { Point, point }
import ../rules/sketch
import ../rules/volcano { Volcano }

with test_tabs

type Grip = width | tilt | number | slope

// What happens in the middle of a drag.
type Midway = nothing | send | skip | escape | lose_touch | delete | arrow_key

// A drag through three pixels of `target`, and the course that it asks for.
type PlannedDrag { target: Text, pixels: List<Point>, wanted: Course }

// The sliders and the number are the first bend's. A third of their drags leave it as it is.
fn drawn_drag(tab: BrowserTab, grip: Grip, course: Course, edit dice: random.Rng) -> PlannedDrag {
  (bend, goes_back) = (course.bends[0], dice.below(3) == 0)
  var wanted = copy course
  (target, pixels) = match grip {
    :width => {
      width = if goes_back { bend.width } else { 5 + dice.below(8) }
      wanted.shape(0, width, bend.tilt)
      ("Width", [14, 4, width].map(it => pixel_on(tab, "Width", it)))
    }
    :tilt => {
      tilt = if goes_back { bend.tilt } else { dice.below(30) }
      wanted.shape(0, bend.width, tilt)
      ("Tilt", [45, -10, tilt].map(it => pixel_on(tab, "Tilt", it)))
    }
    :number => {
      x = if goes_back { bend.x } else { dice.below(20) }
      wanted.move(0, x, bend.y)
      (css(".slope"), [bend.x, -25, x].map(it => pixel_of(tab, point(it, bend.y))))
    }
    :slope => {
      x = [-45, 45][dice.below(2)]
      places = [point(x, 90), point(x, 110), point(x, 140)]
      wanted = sketch.redraw(course, places)
      (css(".slope"), places.map(it => pixel_of(tab, it)))
    }
  }

  PlannedDrag { target, pixels, wanted }
}

fn PlannedDrag.begin(self, tab: BrowserTab, by_finger: Bool) {
  if by_finger { return tab.finger_down(@target, @pixels[0].x, @pixels[0].y) }
  @go_to(tab, 0, false)
  tab.pointer_down()
}

fn PlannedDrag.go_to(self, tab: BrowserTab, stop: Size, by_finger: Bool) {
  Point { x, y } = @pixels[stop]
  if by_finger { tab.finger_move(@target, x, y) } else { tab.point_at(@target, x, y) }
}

// Makes the drag on a course that's saved as `before`, and returns the one that should be saved.
fn PlannedDrag.make(
  self,
  tab: BrowserTab,
  before: Course,
  midway: Midway,
  by_finger: Bool,
) -> Course {
  @begin(tab, by_finger)
  @go_to(tab, 1, by_finger)
  var wanted = copy before
  match midway {
    :nothing => {}
    :send => tab.press("p")
    :skip => tab.press("s")
    :escape => tab.press("escape")
    :lose_touch => {
      tab.cancel_touch()
      return before
    }
    :delete => {
      tab.press("delete")
      wanted.remove(0)
    }
    :arrow_key => {
      tab.press_in("Bend 1", "down")
      wanted.move(0, before.bends[0].x, before.bends[0].y + 1)
    }
  }

  @go_to(tab, 2, by_finger)
  expect saved_course(tab) == wanted
  if by_finger { tab.finger_up() } else { tab.pointer_up() }
  if midway is :nothing | :send | :skip { @wanted } else { wanted }
}

test "whatever happens during a drag, only its end is saved, as one step to undo or none" {
  set_time_limit(240s)
  (midway, seed) = (each(Midway.all), each(1, 2))
  var dice = random.new(u64(10 * Int(midway) + seed)), grips = Grip.all.list()
  dice.shuffle(edit grips)
  tab = open_game()
  tab.set_reduced_motion(true)
  var steps: List<Course> = [saved_course(tab)]
  for grip in grips {
    by_finger = midway == :lose_touch or dice.below(2) == 0
    if by_finger and grip == :slope { tab.click("Draw") }
    before = saved_course(tab)
    wanted = drawn_drag(tab, grip, before, edit dice).make(tab, before, midway, by_finger)
    expect saved_course(tab) == wanted and shows(tab, wanted)
    if wanted != before { steps.push(wanted) }
    if midway == :delete {
      tab.press("ctrl+z")
      _ = steps.pop()
    }
  }

  for earlier in reverse steps[..steps.size - 1] {
    tab.click(role(:button, "Undo"))
    expect saved_course(tab) == earlier and shows(tab, earlier)
  }

  expect is_untouched(tab)
}

// Where a finger may land.
type Landing = slope | number | slider | text

fn drawn_landing(tab: BrowserTab, landing: Landing, edit dice: random.Rng) -> (Text, Point) {
  match landing {
    // The numbers are all within 20 m of the middle.
    :slope => {
      place = point([-1, 1][dice.below(2)] * (38 + dice.below(15)), 60 + dice.below(85))
      (css(".slope"), pixel_of(tab, place))
    }
    :number => {
      bend = Volcano.ember.first_course().bends[dice.below(4)]
      (css(".slope"), pixel_of(tab, point(bend.x, bend.y)))
    }
    :slider => {
      slider = ["Width", "Tilt"][dice.below(2)]
      (slider, pixel_on(tab, slider, 4 + dice.below(3)))
    }
    :text => (css(".remark"), point(40 + dice.below(200), 10))
  }
}

// The window is tall enough to show both the hill and the sliders.
test "no pinch changes the course, wherever its fingers land" {
  set_time_limit(240s)
  first = each(Landing.all)
  var dice = random.new(u64(Int(first)))
  tab = open_on_a_phone(height: 1000)
  if each(false, true) { tab.tap("Draw") }
  for second in Landing.all {
    fingers = [drawn_landing(tab, first, edit dice), drawn_landing(tab, second, edit dice)]
    tab.scroll_by(css(".transport"), 0.0, -1000.0)
    pinch(tab, fingers, point(20 + dice.below(20), dice.below(80) - 40))
    expect is_untouched(tab)
  }
}

// A swipe along a slider is a drag of it, so those from a slider go up or down.
test "no swipe changes the course, however short it is or whichever way it goes" {
  set_time_limit(240s)
  landing = each(Landing.slope, Landing.slider)
  var dice = random.new(u64(Int(landing)))
  tab = open_on_a_phone(height: 1000)
  for length in if landing == :slope { [11, 14, 20, 60, 150] } else { [20, 30, 45, 60, 90] } {
    for is_upward in [true, false] {
      (target, from) = drawn_landing(tab, landing, edit dice)

      // It leans toward the middle, so as to stay on the screen.
      lean = dice.float() * if landing == :slope { 1.57 } else { 0.5 }
      angle = if from.x < 183.0 { lean } else { -lean }
      way = Point { x: angle.sin(), y: if is_upward { -angle.cos() } else { angle.cos() } }
      tab.scroll_by(css(".transport"), 0.0, -1000.0)
      swipe(tab, target, from, way * F64(length))
      expect is_untouched(tab)
    }
  }
}

test "on a screen of any size, a finger taps if it strays up to 10 px, and not if it strays 11" {
  set_time_limit(240s)
  (width, height) = each((320, 640), (844, 390), (820, 1180), (2560, 1440))
  var dice = random.new(u64(width))
  tab = open_on_a_phone(width: width, height: height)
  for stray in [1.0 + 9.0 * dice.float(), 10.0, 11.0] {
    angle = 6.28 * dice.float()
    way = Point { x: angle.cos(), y: angle.sin() } * stray
    (x, y) = (-30 - dice.below(20), 82 + dice.below(10))
    swipe(tab, css(".slope"), pixel_of(tab, point(x, y)), way)
    if stray <= 10.0 {
      expect handles(tab).get(2) == (x, y) and handles(tab).size == 5
      tab.press("ctrl+z")
    }

    expect is_untouched(tab)
    tab.click("Edit bend 1")
    swipe(tab, css(".slope"), pixel_of(tab, point(-15, 72)), way)
    expect shape(tab) == ["8 m", "18°"] and is_untouched(tab) == (stray <= 10.0)
  }
}
