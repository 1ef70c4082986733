import json

fn zigzag() -> Course {
  laid_out([(20, 50, 6, 10), (-20, 80, 8, 20), (20, 110, 10, 30)])
}

fn places(course: Course) -> List<(Int, Int)> { course.bends.map(bend => (bend.x, bend.y)) }

test "a new bend goes between those above and below it" {
  var course = zigzag()
  expect course.add(bend_near(5, 58)) == 1
  expect course.add(bend_near(0, 500)) == 4
  expect course.add(bend_near(-500, -500)) == 0
  expect places(course) == [(-19, 26), (20, 50), (5, 58), (-20, 80), (20, 110), (0, 148)]
}

test "there's no room for a bend within 8 m of another" {
  var course = zigzag()
  expect course.add(bend_near(0, each(43, 50, 57))) is none
  expect course == zigzag()
}

test "a bend that's moved stops at its neighbors and the edge, and keeps its shape" {
  var course = zigzag()
  course.move(1, -200, 10)
  expect course.bends[1] == Bend { x: -43, y: 58, width: 8, tilt: 20 }
  course.move(1, 3, 200)
  expect course.bends[1] == Bend { x: 3, y: 102, width: 8, tilt: 20 }
}

test "saved text that breaks the rules isn't read" {
  expect json.try_decode<Course>(json.encode(zigzag())) == zigzag()
  expect json.try_decode<Course>(`{"bends":[{"x":0,"y":90},{"x":0,"y":40}]}`) is none
  expect json.try_decode<Course>(`{"bends":[{"x":50,"y":30}]}`) is none
  expect json.try_decode<Course>(`{"bends":[{"x":0,"y":30,"width":0}]}`) is none
}

test "a spare bend is halfway along the longest stretch, the highest of them on a tie" {
  expect laid_out([]).spare_bend() == bend_near(0, 87)
  expect zigzag().spare_bend() == bend_near(10, 133)
  expect laid_out([(-30, 87, 8, 20)]).spare_bend() == bend_near(-15, 52)
}
