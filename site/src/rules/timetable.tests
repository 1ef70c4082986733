import ./course { Bend }
import ./fixtures { course_from, day_on }
import ./volcano { Volcano }

test "no sled catches up with an earlier one" (volcano: Volcano, bends: List<Bend>) {
  day = day_on(volcano, if bends.is_empty() { volcano.first_course() } else { course_from(bends) })
  timetable = schedule(day)

  for now in 0..timetable.end by 10 {
    var ahead = F64.infinity()
    for i, run in day.runs {
      :riding(tick) = stage_of(run, timetable.starts[i], now) else continue
      expect run.trail[tick].along < ahead
      ahead = run.trail[tick].along
    }
  }

  for i, run in day.runs {
    expect stage_of(run, timetable.starts[i], timetable.end) == :ended
    expect i == 0 or timetable.starts[i - 1] < timetable.starts[i]
  }
}

test "the clock reaches the next hour as each rider starts, and as the day ends" {
  timetable = Timetable { starts: [0, 100, 400], end: 500 }
  times = [0, 50, 100, 125, 400, 500].map(now => clock_face(timetable.minute_at(now)))
  expect times == ["8:00", "8:30", "9:00", "9:05", "10:00", "11:00"]
}
