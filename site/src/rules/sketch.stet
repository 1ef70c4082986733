// Turns a line that's drawn by hand into bends.
import ./course { Bend, Course, bend_near, finish_y, gate_y, least_gap }
import ./point { Point, point }

// A swing across the slope has to be this many meters wide to count, so a shaky hand adds no bends.
const least_swing = 4.0

// The stroke replaces the bends on the stretch of the hill that it covers, and leaves the rest.
// It may be drawn downhill or uphill.
pub fn redraw(course: Course, stroke: [Point]) -> Course {
  line = downhill(stroke)
  (top, bottom) = (line.first() else return course, line.last() else return course)
  if bottom.y - top.y < F64(least_gap) { return course }

  var redrawn = copy course
  for i, bend in reverse course.bends {
    if top.y - F64(least_gap) < F64(bend.y) < bottom.y + F64(least_gap) { redrawn.remove(i) }
  }

  // The turns go first, so that it's an end of the stroke that's dropped if there's no room.
  for place in turns(line) + [top, bottom].filter(end => not is_at_gate_or_finish(end)) {
    _ = redrawn.add(bend_at(place))
  }

  redrawn
}

pub fn bend_at(place: Point) -> Bend {
  bend_near(place.x.round().to_int_clamped(), place.y.round().to_int_clamped())
}

fn is_at_gate_or_finish(place: Point) -> Bool {
  is_past_an_end = place.y < F64(gate_y + least_gap) or place.y > F64(finish_y - least_gap)
  is_past_an_end or [gate_y, finish_y].any(y => place.distance_to(point(0, y)) < 16.0)
}

// The stroke from its top to its bottom, without any part that doubles back up the hill.
fn downhill(stroke: [Point]) -> List<Point> {
  is_upward = stroke.size > 1 and stroke[0].y > stroke[stroke.size - 1].y
  var line = List<Point>()
  for place in if is_upward { stroke.reversed() } else { stroke.list() } {
    if line.is_empty() or place.y >= line[line.size - 1].y { line.push(place) }
  }

  line
}

// The furthest point of each swing to the left or the right.
fn turns(line: [Point]) -> List<Point> {
  var found = List<Point>(), furthest = line[0], direction = 0.0
  for place in line {
    moved = place.x - furthest.x
    if moved * direction > 0.0 {
      furthest = place
    } else if moved.abs() >= least_swing {
      if direction != 0.0 { found.push(furthest) }
      direction = moved.sign()
      furthest = place
    }
  }

  found
}
