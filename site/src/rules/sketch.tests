import math { pi }
import ./course { laid_out }

fn places(course: Course) -> List<(Int, Int)> { course.bends.map(bend => (bend.x, bend.y)) }

fn old_course() -> Course {
  laid_out([(10, 40, 5, 33), (-10, 80, 6, 22), (10, 140, 7, 11)])
}

// Three swings of 20 m from the gate to the finish, whose peaks are at 41, 87 and 133.
fn wave() -> List<Point> {
  List.filled_by(139, i => Point { x: 20.0 * (F64(i) * pi / 46.0).sin(), y: F64(18 + i) })
}

test "a wave from top to bottom has a bend at each peak, whichever way it's drawn" {
  expect places(redraw(old_course(), each(wave(), wave().reversed())))
    == [(20, 41), (-20, 87), (20, 133)]
}

test "a shaky line is a straight one" {
  shaky = List.filled_by(139, i => point(i % 3 - 1, 18 + i))
  expect redraw(old_course(), shaky).bends.is_empty()
}

test "a short stroke leaves the bends above and below it as they were" {
  redrawn = redraw(old_course(), [point(0, 60), point(-30, 85), point(0, 110)])
  expect places(redrawn) == [(10, 40), (0, 60), (-30, 85), (0, 110), (10, 140)]
  expect redrawn.bends[0] == old_course().bends[0] and redrawn.bends[4] == old_course().bends[2]
}

test "a stroke that hardly goes downhill changes nothing" {
  expect redraw(old_course(), []) == old_course()
  expect redraw(old_course(), [point(-30, 80), point(30, 83)]) == old_course()
}

test "any scribble gives a course" (stroke: List<(i16, i16)>) {
  _ = redraw(old_course(), stroke.map(((x, y)) => point(x, y)))
}
