import test_tabs { BrowserTab, TestColor, css, open_blank_tab }
import ../helpers {
  at_sunset, color_on, open_game, open_on_a_phone, send, slide, turn_back_to_noon,
}
import ../picture/camera { Camera, picture_width }
import ../picture/trails { resting_spot }
import ../rules/fixtures { bruno, day_at, first_day, pip }
import ../rules/ground { Cell }
import ../rules/point { Point, point }
import ../rules/run { thrill_at }
import ../rules/volcano { Volcano }

with test_tabs

fn cell_color(tab: BrowserTab, cell: Cell) -> TestColor {
  color_on(tab, "trails", point(cell.x, cell.y))
}

test "the ground is paler where more weight has crossed, and bare where none has" {
  tab = open_game()
  tab.click("Skip to sunset")
  tab.click("Packed ground")
  ground = first_day().ground

  // This row is just below the gate, where the riders' lines are side by side.
  row = List.filled_by(9, i => Cell { x: i - 4, y: 20 }).sorted_by(cell => ground.load(cell))
  expect ground.load(row[0]) == 0 and ground.load(row[8]) > 400
  for cell in row {
    expect (cell_color(tab, cell).a > 200) == (ground.load(cell) > 0)
  }

  expect cell_color(tab, row[8]).r > cell_color(tab, row[7]).r + 20
}

test "going back to the morning takes away the later tracks" {
  tab = open_game()
  tab.click("Skip to sunset")
  expect cell_color(tab, Cell { x: 0, y: 20 }).a > 0
  slide(tab, "Time of day", 0)
  expect cell_color(tab, Cell { x: 0, y: 20 }).a == 0
}

test "the daredevil's line and his spill are in his color" {
  tab = open_game()
  tab.click("Skip to sunset")
  run = first_day().runs[bruno]
  on_line = color_on(tab, "trails", run.trail[run.trail.size - 12].place)
  expect on_line.r > 200 and on_line.g < 110

  zoom = tab.bounding_box(css(".slope")).width / picture_width
  cross = resting_spot(Camera(Volcano.ember.hill()), first_day().track, run) * zoom
  expect tab.color_at(css("#trails"), cross.x, cross.y)
    == TestColor { r: 255, g: 79, b: 123, a: 255 }
}

const dull = TestColor { r: 98, g: 92, b: 104, a: 255 }

fn thrill_view() -> BrowserTab {
  tab = open_game()
  tab.click("Skip to sunset")
  tab.click(css(".legend button", text: "Thrill"))
  tab
}

test "the Thrill view is dull where Bruno earned nothing, and brighter the faster he earned" {
  set_time_limit(120s)
  tab = thrill_view()
  expect tab.texts(css(".legend button")) == ["Tracks", "Packed ground", "Thrill"]
  expect tab.has_text(css(".legend"), "No thrill") and tab.is_visible("Where Bruno earned thrill")

  day = first_day()
  colors = [0.0, 2.0, 6.0, 12.0].map(rate => {
    sled = day.runs[bruno].trail.first_where(it => 40.0 * thrill_at(it, day.track) >= rate)
    color_on(tab, "trails", sled?.place else panic("he never earns that fast"))
  })

  expect colors[0] == dull
  brightness = colors.map(color => 2 * color.r + 7 * color.g + color.b)
  for i in 1..4 { expect brightness[i] > brightness[i - 1] + 100 }
}

test "the Thrill view has only Bruno's line, which ends where he spilled and isn't there at noon" {
  set_time_limit(120s)
  tab = thrill_view()
  (pips_run, brunos_run) = (first_day().runs[pip], first_day().runs[bruno])
  near_the_end = brunos_run.trail[brunos_run.trail.size - 4].place
  expect color_on(tab, "trails", near_the_end).a == 255

  // What's left is the faint glaze of the packed ground.
  further_down = pips_run.trail.filter(sled => sled.along > brunos_run.last().along + 20.0)
  for i in 0..further_down.size by 40 {
    expect color_on(tab, "trails", further_down[i].place).a < 64
  }

  turn_back_to_noon(tab)
  expect tab.is_visible("Waiting for Bruno's run to end")
  expect [brunos_run.trail[40].place, near_the_end].all(
    place => color_on(tab, "trails", place).a < 64
  )
}

test "Pip's whole line is dull in the Thrill view, with no beads for braking" {
  set_time_limit(120s)
  tab = thrill_view()
  tab.click("Pick out Pip")
  expect tab.is_visible("Where Pip earned thrill") and not tab.is_visible("Where Pip braked")
  trail = first_day().runs[pip].trail
  for tick in 0..trail.size by 30 { expect color_on(tab, "trails", trail[tick].place) == dull }
}

test "the bends' numbers fade in the Thrill view, until the course is changed" {
  set_time_limit(120s)
  tab = thrill_view()
  expect tab.count(css(".handle.faint")) == 4
  slide(tab, "Tilt", 30)
  expect tab.count(css(".handle.faint")) == 0
}

test "a day's tracks fade when the course changes, and stay on their own volcano" {
  tab = open_game()
  tab.click("Skip to sunset")
  expect tab.count(css(".outdated")) == 0
  slide(tab, "Tilt", 30)
  expect tab.count(css("#trails.outdated")) == 1
  tab.click("Undo")
  expect tab.count(css(".outdated")) == 0
  tab.click("Old Smoky")
  expect cell_color(tab, Cell { x: 0, y: 20 }).a == 0
}

test "the queue at the gate empties, and the six who finish gather at the bottom" {
  tab = open_game()
  (last_in_queue, third_on_left, fourth_on_right) =
    (Point { x: -24.5, y: 14.0 }, Point { x: -14.0, y: 157.0 }, Point { x: 17.0, y: 157.0 })
  expect color_on(tab, "sleds", last_in_queue).a == 255
  expect color_on(tab, "sleds", third_on_left).a == 0
  tab.click("Skip to sunset")
  expect color_on(tab, "sleds", last_in_queue).a == 0
  expect color_on(tab, "sleds", third_on_left).a == 255
  expect color_on(tab, "sleds", fourth_on_right).a == 0
}

test "the light of Pip's gaze stops at the steam, until its far side is 4 m away" {
  set_time_limit(120s)
  code = "smoky_-14.70.6.19_9.107.9.29"
  day = day_at(code)
  (track, trail) = (day.track, day.runs[pip].trail)
  expect track.curves.find_where(curve => curve.is_in_steam) == 41
  expect track.curves.find_last_where(curve => curve.is_in_steam) == 47

  tab = open_game(code: code)
  tab.click("Skip to sunset")
  for (meter, sees_past) in [(36, false), (42, false), (43, true)] {
    tick = trail.find_where(sled => sled.along >= F64(meter)) else panic("Pip stops short")
    slide(tab, "Time of day", tick)
    expect is_lit(tab, track.place_at(F64(meter) + 3.5, 0.0))
    expect is_lit(tab, track.place_at(49.5, 0.0)) == sees_past
  }
}

fn is_lit(tab: BrowserTab, place: Point) -> Bool {
  color_on(tab, "sleds", place, volcano: :smoky).a > 0
}

test "a rider who flies off the side of the picture is marked inside it" {
  set_time_limit(120s)
  code = "smoky_-59.145.7.11"
  day = day_at(code)
  cross = resting_spot(Camera(Volcano.smoky.hill()), day.track, day.runs[bruno])
  expect day.runs[bruno].outcome == :spilled(:flew_off) and cross.x > 0.0

  tab = at_sunset(code)
  pixel = cross * (tab.bounding_box(css(".slope")).width / picture_width)
  expect tab.color_at(css("#trails"), pixel.x, pixel.y)
    == TestColor { r: 255, g: 79, b: 123, a: 255 }
}

test "ten mishaps at the last bend don't push their tags off the foot of the picture" {
  set_time_limit(120s)
  tab = open_on_a_phone(code: "ember_11.44.8.30_-14.72.8.30_16.102.8.30_-20.140.4.-10", height: 800)
  send(tab)
  expect tab.count(css(".result.mishap")) == 10
  box = tab.bounding_box(css(".slope"))
  for x in 0..box.width.to_int_clamped() by 10 {
    expect tab.color_at(css("#trails"), F64(x), box.height - 1.0).a == 0
  }
}

// A new canvas is 300 pixels wide, which is just what this window needs.
test "the whole course is drawn in a window that's 324 pixels wide" {
  tab = open_blank_tab()
  tab.resize(324, 700)
  tab.visit("/")
  expect tab.bounding_box(css(".slope")).width == 300.0
  expect color_on(tab, "course", point(-15, 72)).a > 200
}

test "the course is drawn under its bends at any size and zoom, and after a resize" {
  set_time_limit(120s)
  (pixels, ratio) = (each(299, 300, 301, 600), each(1.0, 1.25, 1.5))
  width = 24 + (F64(pixels) / ratio).round().to_int_clamped()
  tab = open_blank_tab()
  tab.resize(width, 700, pixel_ratio: ratio)
  tab.visit("/")
  expect is_course_in_place(tab)
  tab.resize(width + 100, 700, pixel_ratio: ratio)
  expect is_course_in_place(tab)
}

fn is_course_in_place(tab: BrowserTab) -> Bool {
  Volcano.ember.first_course().bends.all(bend => {
    color_on(tab, "course", point(bend.x, bend.y)).a > 200
      and color_on(tab, "course", point(-bend.x, bend.y)).a == 0
  })
}
