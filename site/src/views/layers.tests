import test_tabs { BrowserTab, TestColor, css }
import ../helpers { color_on, first_day, open_game, slide }
import ../picture/camera { Camera, picture_width }
import ../picture/trails { resting_spot }
import ../rules/ground { Cell }
import ../rules/point { Point, point }
import ../rules/volcano { Volcano }

with test_tabs

fn cell_color(tab: BrowserTab, cell: Cell) -> TestColor {
  color_on(tab, "trails", point(cell.x, cell.y))
}

test "the ground is paler where more weight has crossed, and bare where none has" {
  tab = open_game()
  tab.click("Skip to sunset")
  tab.click("Packed ground")
  ground = first_day().ground

  // This row is just below the gate, where the riders' lines are side by side.
  row = List.filled_by(9, i => Cell { x: i - 4, y: 20 }).sorted_by(cell => ground.load(cell))
  expect ground.load(row[0]) == 0 and ground.load(row[8]) > 400
  for cell in row {
    expect (cell_color(tab, cell).a > 200) == (ground.load(cell) > 0)
  }

  expect cell_color(tab, row[8]).r > cell_color(tab, row[7]).r + 20
}

test "going back to the morning takes away the later tracks" {
  tab = open_game()
  tab.click("Skip to sunset")
  expect cell_color(tab, Cell { x: 0, y: 20 }).a > 0
  slide(tab, "Time of day", 0)
  expect cell_color(tab, Cell { x: 0, y: 20 }).a == 0
}

test "the daredevil's line and his spill are in his color" {
  tab = open_game()
  tab.click("Skip to sunset")
  bruno = first_day().runs[9]
  on_line = color_on(tab, "trails", bruno.trail[bruno.trail.size - 12].place)
  expect on_line.r > 200 and on_line.g < 110

  zoom = tab.bounding_box(css(".slope")).width / picture_width
  cross = resting_spot(Camera(Volcano.ember.hill()), first_day().track, bruno) * zoom
  expect tab.color_at(css("#trails"), cross.x, cross.y)
    == TestColor { r: 255, g: 79, b: 123, a: 255 }
}

test "a day's tracks fade when the course changes, and stay on their own volcano" {
  tab = open_game()
  tab.click("Skip to sunset")
  expect tab.count(css(".outdated")) == 0
  slide(tab, "Tilt", 30)
  expect tab.count(css("#trails.outdated")) == 1
  tab.click("Undo")
  expect tab.count(css(".outdated")) == 0
  tab.click("Old Smoky")
  expect cell_color(tab, Cell { x: 0, y: 20 }).a == 0
}

test "the queue at the gate empties, and the six who finish gather at the bottom" {
  tab = open_game()
  (last_in_queue, third_on_left, fourth_on_right) =
    (Point { x: -24.5, y: 14.0 }, Point { x: -14.0, y: 157.0 }, Point { x: 17.0, y: 157.0 })
  expect color_on(tab, "sleds", last_in_queue).a == 255
  expect color_on(tab, "sleds", third_on_left).a == 0
  tab.click("Skip to sunset")
  expect color_on(tab, "sleds", last_in_queue).a == 0
  expect color_on(tab, "sleds", third_on_left).a == 255
  expect color_on(tab, "sleds", fourth_on_right).a == 0
}
