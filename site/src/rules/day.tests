import ./course { Bend, laid_out }
import ./fixtures { bruno, course_from, day_on }
import ./hill { little_ember }
import ./rider { queue }
import ./track { survey }
import ./volcano { Volcano }

test "each of a row of identical riders is faster than the last" {
  runs = send_down(List.filled(6, queue[bruno]), survey(little_ember, laid_out([]))).runs
  for i in 1..runs.size { expect runs[i].top_speed() > runs[i - 1].top_speed() }
}

test "a rider gains nothing from a line that was packed on the other side of the course" {
  track = survey(little_ember, laid_out([]))
  (left, right) = (Rider { ..queue[bruno], line: -60 }, Rider { ..queue[bruno], line: 60 })
  expect send_down([left, right], track).runs[1] == send_down([right], track).runs[0]
}

test "an empty queue leaves the ground loose" {
  day = send_down([], survey(little_ember, laid_out([])))
  expect day.runs.is_empty() and day.ground.loads.is_empty()
}

test "on any course, every run ends and no sled jumps" (volcano: Volcano, bends: List<Bend>) {
  day = day_on(volcano, course_from(bends))
  expect day.runs.map(run => run.rider.name) == queue.map(rider => rider.name)

  // The proofs about brakes and packed ground are for slopes and speeds like these.
  expect day.track.stations.all(station => station.grade.abs() <= 1.0)
  expect day.runs.all(run => run.top_speed() < 100.0)
  for run in day.runs {
    for i in 1..run.trail.size {
      expect run.trail[i].place.distance_to(run.trail[i - 1].place) < 3.0
    }
  }
}

test "each rider meets the ground that all the earlier ones left" {
  day = day_on(:ember, laid_out([(15, 60, 8, 20), (-15, 110, 8, 20)]))
  for i, run in day.runs {
    expect run == ride(queue[i], day.track, packed_by(day.runs[..i]))
  }
}
