// A course as it lies on a hill, surveyed meter by meter.
import ./braking { Curve, straight }
import ./course { Course, finish_y, gate_y }
import ./hill { Hill }
import ./point { Point, ease, mix, point }
import ./spline { Sample }

const gate_width = 6.0
const finish_width = 9.0

// `curvature` and `tilt` are positive when they turn a sled toward `heading.sideways()`.
pub data Station {
  place: Point,
  heading: Point,
  curvature: F64,
  // In radians.
  tilt: F64,
  half_width: F64,
  // The sine of the slope along the course, which is negative uphill.
  grade: F64,
  // How many bends have been passed, with a fraction for the way to the next.
  progress: F64,
}

// In meters. It's several times the length of the longest course that fits on a hill, and the proof
// that every run ends needs some such limit, since a step can be lost in rounding a huge distance.
pub const longest_track = 10_000

// There's a station, and a curve for the riders to see, at each meter.
pub data Track { hill: Hill, stations: List<Station>, curves: List<Curve>, bend_count: Size }
  where 2 <= stations.size <= longest_track and curves.size == stations.size

// The gate, a bend or the finish.
type Knot { half_width: F64, tilt: F64 }

pub fn survey(hill: Hill, course: Course) -> Track {
  claim identical(result.hill, hill) and result.bend_count == course.bends.size

  // What riders see at each meter is the track that's at that meter.
  claim every meter, station in result.stations { result.curves[meter] == curve_at(hill, station) }

  knots = knots_of(course)
  line = spline.through(places_on(course))
  stations = List.filled_by(line.size, meter => station_on(hill, line, knots, meter))
  curves = stations.map(station => curve_at(hill, station))
  Track { hill, stations, curves, bend_count: course.bends.size }
}

// Widths and tilts don't move a course's middle line, so a distance along it means the same place
// whatever they are.
pub proof fn sliders_keep_the_line(hill: Hill, one: Course, other: Course) {
  require one.bends.size == other.bends.size
  require every i, bend in one.bends { (bend.x, bend.y) == (other.bends[i].x, other.bends[i].y) }
  claim if survey(hill, one) returns first and survey(hill, other) returns second {
    first.stations.size == second.stations.size and every meter, station in first.stations {
      identical(station.place, second.stations[meter].place)
    }
  }
}

fn places_on(course: Course) -> List<Point> {
  [point(0, gate_y)] + course.bends.map(bend => point(bend.x, bend.y)) + [point(0, finish_y)]
}

// Which side of a bend is its outside, as the viewer sees it. A positive tilt raises that side.
pub fn is_outside_on_left(course: Course, index: Size) -> Bool {
  spline.turn_at(places_on(course), index + 1) >= 0.0
}

fn knots_of(course: Course) -> List<Knot> {
  var knots: List<Knot> = [Knot { half_width: gate_width / 2.0, tilt: 0.0 }]
  for i, bend in course.bends {
    inward = if is_outside_on_left(course, i) { 1.0 } else { -1.0 }
    tilt = inward * F64(bend.tilt).to_radians()
    knots.push(Knot { half_width: F64(bend.width) / 2.0, tilt })
  }

  knots.push(Knot { half_width: finish_width / 2.0, tilt: 0.0 })
  knots
}

fn station_on(hill: Hill, line: [Sample], knots: [Knot], meter: Size) -> Station {
  Sample { place, progress } = line[meter]
  leg = progress.floor().to_int_clamped(0, knots.size - 2)
  share = ease(progress - F64(leg))
  half_width = mix(knots[leg].half_width, knots[leg + 1].half_width, share)

  (behind, ahead) = (line[max(meter - 1, 0)].place, line[min(meter + 1, line.size - 1)].place)
  fall = (hill.drop(ahead) - hill.drop(behind)) / behind.distance_to(ahead)

  // A wide bend rides more gently, since a sled can swing through it on a larger circle.
  bending = curvature_of(line, meter)
  Station {
    place,
    heading: (ahead - behind).unit(),
    curvature: bending / (1.0 + bending.abs() * half_width),
    tilt: mix(knots[leg].tilt, knots[leg + 1].tilt, share),
    half_width,
    grade: fall / fall.hypot(1.0),
    progress,
  }
}

// The turn per meter, averaged over a few meters each way as a sled would feel it.
fn curvature_of(line: [Sample], meter: Size) -> F64 {
  (first, last) = (max(meter - 4, 0), min(meter + 3, line.size - 2))
  before = line[first + 1].place - line[first].place
  after = line[last + 1].place - line[last].place
  (after.x.atan2(after.y) - before.x.atan2(before.y)) / F64(last - first)
}

fn curve_at(hill: Hill, station: Station) -> Curve {
  claim result.is_in_steam == hill.has(:steam, station.place)

  radius = (10.0 / station.curvature.abs()).to_int_clamped(1, straight)
  lean = (100.0 * station.tilt.tan() * station.curvature.sign()).round().to_int_clamped(-99, 100)
  Curve {
    radius,
    lean: if radius == straight { 0 } else { lean },
    is_in_steam: hill.is_steamy(station.place),
  }
}

pub fn Track.length(self) -> F64 { F64(@stations.size - 1) }

// The meter of the track that a sled is on when it has come this far.
pub fn Track.meter_at(self, along: F64) -> Size {
  claim if 0.0 <= along <= 1e9 { result == min(Int(along), @stations.size - 1) }

  along.floor().to_int_clamped(0, @stations.size - 1)
}

// The place that's `along` meters down the track, and `offset` meters to the side of its middle.
pub fn Track.place_at(self, along: F64, offset: F64) -> Point {
  meter = min(@meter_at(along), @stations.size - 2)
  @stations[meter].beside(offset).toward(@stations[meter + 1].beside(offset), along - F64(meter))
}

pub fn Station.beside(self, offset: F64) -> Point { @place + @heading.sideways() * offset }

// The index of the bend that a sled is in, or none if the course has no bends. One bend gives way
// to the next halfway through the curve that joins them, which needn't be halfway along the track.
pub fn Track.bend_at(self, along: F64) -> Size? {
  if @bend_count == 0 { return none }
  @stations[@meter_at(along)].progress.round().to_int_clamped(1, @bend_count) - 1
}

// How many meters down the track a bend is.
pub fn Track.meter_of_bend(self, index: Size) -> Size {
  min(@stations.partition_point(station => station.progress < F64(index + 1)), @stations.size - 1)
}
