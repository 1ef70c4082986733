// The smallest changes to a course that the advice may suggest.
import ./course { Across, Bend, Course, Down, Tilt, Width, reach }

// They're in the order that settles a tie. The last four columns are what's added to the bend.
pub table Nudge | verb: Str | how: Str       | width: Int | tilt: Int | x: Int | y: Int {
  narrow        | "Narrow"  | "by 1 m"       | -1         | 0         | 0      | 0
  widen         | "Widen"   | "by 1 m"       | 1          | 0         | 0      | 0
  tilt_less     | "Tilt"    | "by 3° less"   | 0          | -3        | 0      | 0
  tilt_more     | "Tilt"    | "by 3° more"   | 0          | 3         | 0      | 0
  left          | "Move"    | "left by 2 m"  | 0          | 0         | -2     | 0
  right         | "Move"    | "right by 2 m" | 0          | 0         | 2      | 0
  up            | "Move"    | "up by 2 m"    | 0          | 0         | 0      | -2
  down          | "Move"    | "down by 2 m"  | 0          | 0         | 0      | 2
}

pub fn Nudge.words(self, index: Size) -> Text { "{@verb} bend {index + 1} {@how}" }

pub fn Nudge.is_a_move(self) -> Bool { self is :left | :right | :up | :down }

// Returns none if the whole step can't be taken. `Course.move` would take a part of it.
pub fn Nudge.applied_to(self, bends: [Bend], index: Size) -> Course? {
  require index < bends.size
  claim if result is some(changed) { is_nudged(changed.bends, bends, index, self) }
  claim every course: Course {
    if is_nudged(course.bends, bends, index, self) { result == some(course) }
  }

  bend = bends[index]
  (x, y) = (try Across.of(bend.x + @x), try Down.of(bend.y + @y))
  if x.abs() > reach(y) { return none }
  var changed: List<Bend> = bends
  changed[index] = Bend {
    x,
    y,
    width: try Width.of(bend.width + @width),
    tilt: try Tilt.of(bend.tilt + @tilt),
  }

  Course.of(changed)
}

// One bend has taken one whole step, and nothing else has changed.
pub spec fn is_nudged(after: [Bend], before: [Bend], index: Int, nudge: Nudge) -> Bool {
  0 <= index < before.size and after.size == before.size and every i, bend in after {
    if i == index { has_stepped(bend, before[i], nudge) } else { bend == before[i] }
  }
}

// The steps again, kept apart from the table so that they check it.
spec fn has_stepped(now: Bend, was: Bend, nudge: Nudge) -> Bool {
  (is_in_place, is_same_shape) =
    (now.x == was.x and now.y == was.y, now.width == was.width and now.tilt == was.tilt)
  match nudge {
    :narrow => is_in_place and now.width == was.width - 1 and now.tilt == was.tilt
    :widen => is_in_place and now.width == was.width + 1 and now.tilt == was.tilt
    :tilt_less => is_in_place and now.width == was.width and now.tilt == was.tilt - 3
    :tilt_more => is_in_place and now.width == was.width and now.tilt == was.tilt + 3
    :left => is_same_shape and now.x == was.x - 2 and now.y == was.y
    :right => is_same_shape and now.x == was.x + 2 and now.y == was.y
    :up => is_same_shape and now.x == was.x and now.y == was.y - 2
    :down => is_same_shape and now.x == was.x and now.y == was.y + 2
  }
}
