import ../picture/camera { Camera }
import ./course { bend_near, laid_out }
import ./point { point }
import ./volcano { Volcano }

expect Nudge.all.map(nudge => nudge.words(1)) == [
  "Narrow bend 2 by 1 m",
  "Widen bend 2 by 1 m",
  "Tilt bend 2 by 3° less",
  "Tilt bend 2 by 3° more",
  "Move bend 2 left by 2 m",
  "Move bend 2 right by 2 m",
  "Move bend 2 up by 2 m",
  "Move bend 2 down by 2 m",
]

fn refused(course: Course, index: Size) -> List<Nudge> {
  Nudge.all.filter(nudge => nudge.applied_to(course.bends, index) is none)
}

test "a nudge may reach a slider's end, but not pass it" {
  expect refused(laid_out([(0, 80, 5, -7)]), 0) == []
    and refused(laid_out([(0, 80, 13, 42)]), 0) == []
  expect refused(laid_out([(0, 80, 4, -8)]), 0) == [:narrow, :tilt_less]
  expect refused(laid_out([(0, 80, 14, 43)]), 0) == [:widen, :tilt_more]
}

// At 40 m down, the slope reaches 30 m each way, and at 38 m it reaches 28.
test "a nudge may reach the slope's edge, but not leave it" {
  expect refused(laid_out([(28, 40, 8, 20)]), 0) == []
  expect refused(laid_out([(29, 40, 8, 20)]), 0) == [:right, :up]
  expect refused(laid_out([(0, 27, 8, 20)]), 0) == [:up]
  expect refused(laid_out([(-59, 147, 8, 20)]), 0) == [:left, :down]
}

test "a nudge keeps a bend 8 m from its neighbors" {
  course = laid_out([(0, 60, 8, 20), (0, 70, 8, 20), (0, 79, 8, 20)])
  expect [0, 1, 2].map(index => refused(course, index).size) == [0, 1, 1]
  expect refused(course, 1) == [:down] and refused(course, 2) == [:up]
}

test "a bend moves the way that's named, as it's seen on the screen" (
  volcano: Volcano,
  x: Across,
  y: Down,
) {
  (camera, bend) = (Camera(volcano.hill()), bend_near(x, y))
  for nudge in [Nudge.left, :right, :up, :down] {
    moved = (nudge.applied_to([bend], 0) else continue).bends[0]
    shift = camera.project(point(moved.x, moved.y)) - camera.project(point(bend.x, bend.y))
    expect match nudge {
      :left => shift.x < 0.0
      :right => shift.x > 0.0
      :up => shift.y < 0.0
      else => shift.y > 0.0
    }
  }
}
