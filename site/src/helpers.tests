import json
import test_tabs { BrowserTab, TestColor, css, open_blank_tab, open_tab, role, wait }
import ./picture/camera { Camera, picture_width }
import ./rules/course { Course }
import ./rules/fixtures { first_day }
import ./rules/point { Point, point }
import ./rules/progress { Progress }
import ./rules/timetable { schedule }
import ./rules/volcano { Volcano }

fn address_of(code: Str) -> Text {
  if code.is_empty() { "/" } else { "/?run={code}" }
}

// With a code, it opens on that course, as a link would.
pub fn open_game(code: Str = "") -> BrowserTab {
  tab = open_tab(address_of(code))
  tab.set_frame_rate(10)
  tab
}

pub fn open_on_a_phone(code: Str = "", width: Int = 390, height: Int = 750) -> BrowserTab {
  tab = open_blank_tab()
  tab.add_touch_screen()

  // A finger's every move waits for a frame, which comes sooner with no smoke to draw.
  tab.set_reduced_motion(true)
  tab.resize(width, height)
  tab.visit(address_of(code))
  tab.set_frame_rate(10)
  tab
}

pub fn at_sunset(code: Str) -> BrowserTab {
  tab = open_game(code: code)
  send(tab)
  tab
}

// Sends the riders and skips to sunset. The advice then has a second in which to show.
pub fn send(tab: BrowserTab) {
  tab.click("Skip to sunset")
  wait(1s)
}

// One for each goal.
pub fn verdicts(tab: BrowserTab) -> List<Text> { tab.texts(css(".verdict")) }

// The line under the goals, with its button if it has one.
pub fn remark(tab: BrowserTab) -> Text { tab.texts(css(".remark")).join("") }

// The code in Share's link.
pub fn code_of(tab: BrowserTab) -> Text {
  tab.click(role(:button, "Share"))
  (_, code) = tab.value(css("#link")).cut('=')
  found = "{code else panic("the link has no code")}"
  tab.click("Close")
  found
}

// One count for each volcano.
pub fn stars_shown(tab: BrowserTab) -> List<Int> {
  tab.texts(css(".earned")).map(it => it.char_count())
}

// Where a place on the hill is on the screen, in pixels from the picture's corner.
pub fn pixel_of(tab: BrowserTab, place: Point, volcano: Volcano = :ember) -> Point {
  Camera(volcano.hill()).project(place) * (tab.bounding_box(css(".slope")).width / picture_width)
}

pub fn color_on(tab: BrowserTab, layer: Str, place: Point, volcano: Volcano = :ember) -> TestColor {
  pixel = pixel_of(tab, place, volcano: volcano)
  tab.color_at(css("#{layer}"), pixel.x, pixel.y)
}

// Moves a slider and lets go of it.
pub fn slide(tab: BrowserTab, label: Str, to: Int) {
  tab.type(label, "{to}")
  tab.press("enter")
}

// Where a setting is on a slider's bar, in pixels from its corner. The knob is 16 px across.
pub fn pixel_on(tab: BrowserTab, slider: Str, setting: Int) -> Point {
  (least, most) = if slider == "Width" { (4, 14) } else { (-10, 45) }
  box = tab.bounding_box(slider)
  share = F64(setting - least) / F64(most - least)
  Point { x: 8.0 + (box.width - 16.0) * share, y: box.height / 2.0 }
}

// Presses a slider's bar at the first setting and moves through the rest, without letting go.
pub fn slide_through(tab: BrowserTab, slider: Str, settings: [Int]) {
  for i, setting in settings {
    pixel = pixel_on(tab, slider, setting)
    tab.point_at(slider, pixel.x, pixel.y)
    if i == 0 { tab.pointer_down() }
  }
}

// Little Ember's course, as a reload would find it.
pub fn saved_course(tab: BrowserTab) -> Course {
  text = tab.stored(:local, "cinder-run") else return Volcano.ember.first_course()
  (json.try_decode<Progress>(text) else panic("the save is damaged")).course_on(:ember)
}

// Whether the page shows this course on Little Ember, from its numbers to its sliders' knobs.
pub fn shows(tab: BrowserTab, course: Course) -> Bool {
  bend = course.bends.get(selected_number(tab) - 1) else return false
  handles(tab) == course.bends.map(it => (Int(it.x), Int(it.y)))
    and shape(tab) == ["{bend.width} m", "{bend.tilt}°"]
    and (tab.value("Width"), tab.value("Tilt")) == ("{bend.width}", "{bend.tilt}")
}

// Little Ember's first course is shown and saved, and there's nothing to undo.
pub fn is_untouched(tab: BrowserTab) -> Bool {
  first = Volcano.ember.first_course()
  shows(tab, first) and saved_course(tab) == first and tab.is_disabled(role(:button, "Undo"))
}

pub fn selected_number(tab: BrowserTab) -> Int {
  tab.texts(css(`.chip[aria-pressed="true"]`))[0].to_int() else panic("a chip has no number")
}

// The selected bend's width and tilt.
pub fn shape(tab: BrowserTab) -> List<Text> { tab.texts(css(".sliders output")) }

pub fn point_to(tab: BrowserTab, x: Int, y: Int) {
  pixel = pixel_of(tab, point(x, y))
  tab.point_at(css(".slope"), pixel.x, pixel.y)
}

// Presses at the first place and moves through the rest, without letting go.
pub fn drag_through(tab: BrowserTab, places: [(Int, Int)]) {
  for i, (x, y) in places {
    point_to(tab, x, y)
    if i == 0 { tab.pointer_down() }
  }
}

// A finger lands on a pixel of the target, and slides by `way` pixels before it lifts.
pub fn swipe(tab: BrowserTab, target: Str, from: Point, way: Point) {
  tab.finger_down(target, from.x, from.y)
  tab.finger_move(target, from.x + way.x, from.y + way.y)
  tab.finger_up()
}

// Two fingers land on pixels of their targets. One then slides by `way`, and the other against it.
pub fn pinch(tab: BrowserTab, fingers: [(Text, Point)], way: Point) {
  for i, (target, from) in fingers { tab.finger_down(target, from.x, from.y, finger: i + 1) }
  for i, (target, from) in fingers {
    to = if i == 0 { from + way } else { from - way }
    tab.finger_move(target, to.x, to.y, finger: i + 1)
  }

  for i in 0..fingers.size { tab.finger_up(finger: i + 1) }
}

// How far down the window the hill is, which falls as the page scrolls.
pub fn hill_top(tab: BrowserTab) -> F64 { tab.bounding_box(css(".slope")).y }

// Where a bend's handle is, in pixels from the picture's corner.
pub fn middle_of(tab: BrowserTab, number: Int) -> Point {
  (box, slope) = (tab.bounding_box("Bend {number}"), tab.bounding_box(css(".slope")))
  Point { x: box.x + box.width / 2.0 - slope.x, y: box.y + box.height / 2.0 - slope.y }
}

// Where on Little Ember each bend's handle is, to the nearest meter.
pub fn handles(tab: BrowserTab) -> List<(Int, Int)> {
  zoom = picture_width / tab.bounding_box(css(".slope")).width
  List.filled_by(tab.count(css(".handle")), i => {
    place = Camera(Volcano.ember.hill()).place_under(middle_of(tab, i + 1) * zoom)
    (place.x.round().to_int_clamped(), place.y.round().to_int_clamped())
  })
}

pub fn clock(tab: BrowserTab) -> Text { tab.texts(css(".clock")).join("") }

// These tilts are steeper than the advice names, and win the first hill with no other change.
pub fn bank_the_bends(tab: BrowserTab) {
  for (bend, tilt) in [(2, 32), (3, 27), (4, 20)] {
    tab.click("Edit bend {bend}")
    slide(tab, "Tilt", tilt)
  }
}

// On the first course, that's when the fifth rider sets off.
pub fn turn_back_to_noon(tab: BrowserTab) {
  slide(tab, "Time of day", schedule(first_day()).starts[4])
  expect clock(tab) == "12:00"
}

// No more than these fit on a hill.
pub const sixteen_bends = "ember_1.26.12.5_3.34.12.5_4.42.12.5_3.50.12.5_0.58.12.5_-3.66.12.5"
  + "_-4.74.12.5_-3.82.12.5_0.90.12.5_2.98.12.5_3.106.12.5_2.114.12.5_0.122.12.5_-1.130.12.5"
  + "_-1.138.12.5_0.146.12.5"

// Everyone finishes here, and Bruno has 67 of the 70 thrill that he wants.
pub const nearly_won = "ember_11.44.8.24_-15.72.8.29_19.102.7.19_-12.130.7.12"
