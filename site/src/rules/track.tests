import ./course { Bend, bend_near, laid_out }
import ./fixtures { course_from }
import ./hill { Patch }

const ramp = Hill { top_slope: 0.75, foot_slope: 0.75 }

test "a course with no bends runs straight down, at the hill's own slope" {
  track = survey(ramp, laid_out([]))
  expect track.length().is_near(138.0, 1.0)
  expect track.curves.all(curve => curve == Curve { radius: straight })
  expect track.stations.all(station => station.grade.is_near(0.6, 0.001))
  expect track.bend_at(50.0) is none
}

test "the track passes through each bend, with that bend's width, and leans into it" {
  track = survey(ramp, laid_out([(25, 60, 6, 30), (-25, 110, 12, 45)]))
  (first, second) = (track.meter_of_bend(0), track.meter_of_bend(1))
  expect track.stations[first].place.distance_to(point(25, 60)) <= 1.0
  expect track.stations[second].place.distance_to(point(-25, 110)) <= 1.0
  expect track.stations[first].half_width.is_near(3.0, 0.05)
  expect track.stations[second].half_width.is_near(6.0, 0.05)
  expect track.curves[first].lean == 58 and track.curves[second].lean == 100
  expect track.stations[first].curvature < 0.0 < track.stations[second].curvature
  expect track.bend_at(F64(first + 9)) == 0 and track.bend_at(F64(second - 9)) == 1
}

test "a wider bend looks gentler" {
  narrow = survey(ramp, laid_out([(30, 80, 4, 0)]))
  wide = survey(ramp, laid_out([(30, 80, 14, 0)]))
  apex = narrow.meter_of_bend(0)
  expect 49 <= wide.curves[apex].radius - narrow.curves[apex].radius <= 51
}

// The radius of the circle through three places.
fn radius_through(a: Point, b: Point, c: Point) -> F64 {
  twice_area = (b - a).sideways().dot(c - a).abs()
  a.distance_to(b) * b.distance_to(c) * c.distance_to(a) / (2.0 * twice_area)
}

test "a bend looks as tight as the circle that its outer edge follows" {
  (x, width) = (each(-40, -25, 25, 40), each(4, 9, 14))
  track = survey(ramp, laid_out([(x, 87, width, 0)]))
  apex = track.meter_of_bend(0)
  around = [apex - 4, apex, apex + 4].map(meter => track.stations[meter].place)
  expected = radius_through(around[0], around[1], around[2]) + F64(width) / 2.0
  expect (F64(track.curves[apex].radius) / 10.0).is_near(expected, 0.03 * expected)
}

test "a bend looks banked in or out as its tilt is, whichever way it turns" {
  (x, (tilt, lean)) = (each(-30, 30), each((-10, -18), (0, 0), (20, 36)))
  track = survey(ramp, laid_out([(x, 87, 8, tilt)]))
  expect track.curves[track.meter_of_bend(0)].lean == lean
}

test "the part of a track that's in steam is marked" {
  vent = Patch { feature: :steam, center: point(0, 68), radius: 10.5 }
  track = survey(Hill { ..ramp, patches: [vent] }, laid_out([]))
  expect track.curves.find_where(curve => curve.is_in_steam) == 40
  expect track.curves.count(curve => curve.is_in_steam) == 21
}

test "any course heads down the hill all the way from the gate to the finish" (bends: List<Bend>) {
  stations = survey(ramp, course_from(bends)).stations
  expect stations[0].place == point(0, gate_y)
  expect stations[stations.size - 1].place.distance_to(point(0, finish_y)) <= 1.01
  for i in 1..stations.size { expect stations[i - 1].place.y < stations[i].place.y }
  expect stations.all(station => station.curvature.is_finite() and station.grade.is_finite())
}

test "a course that swings from edge to edge at every chance is well within the longest track" {
  var course = laid_out([]), side = each(-60, 60)
  for y in 26..=148 by 8 {
    _ = course.add(bend_near(side, y))
    side = -side
  }

  expect course.bends.size == 16
  expect 1500.0 < survey(ramp, course).length() < F64(longest_track) / 5.0
}
