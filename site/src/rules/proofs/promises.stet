// Lemmas that show that the advice never goes round in a circle.
part of advice

// The rider who is advised on the earlier day does better on the later one, at no cost to anyone
// who comes before them. No day is an advance on itself.
spec fn is_an_advance(later: Day, earlier: Day, position: Int, thrill_wanted: Int) -> Bool {
  was = earlier.runs.get(position) else return false
  now = later.runs.get(position) else return false
  later.riders == earlier.riders
    and later.runs.size == earlier.runs.size
    and not is_content(was, thrill_wanted)
    and is_better(now, later.track, was, earlier.track)
    and every other, run in later.runs {
      if comes_before(other, position, later.riders) { is_content(run, thrill_wanted) }
    }
}

// The rider ends fewer meters short, or as many and further along. Or else, having finished before,
// they finish with more thrill.
spec fn is_better(now: Run, new_track: Track, was: Run, old_track: Track) -> Bool {
  if was.outcome == :finished { return now.outcome == :finished and now.thrill > was.thrill }
  gain = meters_short(was, old_track) - meters_short(now, new_track)
  now.outcome == :finished or gain > 0 or (gain == 0 and now.last().along > was.last().along)
}

spec fn improves_on(later: Day, earlier: Day, thrill_wanted: Int) -> Bool {
  any position in 0..earlier.runs.size { is_an_advance(later, earlier, position, thrill_wanted) }
}

proof fn a_cure_improves_the_day(
  hill: Hill,
  thrill_wanted: Int,
  course: Course,
  day: Day,
  changed: Course,
  next: Day,
) {
  require survey(hill, course) returns _, survey(hill, changed) returns _
  require is_whole_day(day, day.riders, hill, course), is_whole_day(next, day.riders, hill, changed)
  require takes_a_cure(day, course, changed, thrill_wanted)
  claim improves_on(next, day, thrill_wanted)

  if examine(day, course, thrill_wanted) is :fall(fall) {
    sliders_keep_the_line(hill, course, changed)
    further_is_no_shorter(next.runs[fall.position], next.track, fall.run, day.track)
    prove is_an_advance(next, day, fall.position, thrill_wanted)
  }
}

// A cure is judged by the distance along the track, and a move by the meters short of its end.
proof fn further_is_no_shorter(now: Run, new_track: Track, was: Run, old_track: Track) {
  require new_track.stations.size == old_track.stations.size
  claim if now.last().along > was.last().along {
    meters_short(now, new_track) <= meters_short(was, old_track)
  }
}

proof fn a_move_improves_the_day(
  hill: Hill,
  thrill_wanted: Int,
  course: Course,
  day: Day,
  changed: Course,
  next: Day,
) {
  require survey(hill, course) returns _, survey(hill, changed) returns _
  require is_whole_day(day, day.riders, hill, course), is_whole_day(next, day.riders, hill, changed)
  require takes_the_move(day, course, changed, thrill_wanted)
  claim improves_on(next, day, thrill_wanted)

  a_move_keeps_its_promise(hill, thrill_wanted, course, day, changed, next)
}

proof fn a_nudge_improves_the_day(
  hill: Hill,
  thrill_wanted: Int,
  course: Course,
  day: Day,
  changed: Course,
  next: Day,
) {
  require survey(hill, course) returns _, survey(hill, changed) returns _
  require is_whole_day(day, day.riders, hill, course), is_whole_day(next, day.riders, hill, changed)
  require has_one_daredevil(day.riders), takes_the_nudge(day, course, changed, thrill_wanted)
  claim improves_on(next, day, thrill_wanted)

  a_nudge_keeps_its_promise(hill, thrill_wanted, course, day, changed, next)
  if examine(day, course, thrill_wanted) is :shortfall(shortfall) {
    prove is_an_advance(next, day, shortfall.position, thrill_wanted)
  }
}

proof fn the_last_day_is_the_best(days: [Day], last: Size, thrill_wanted: Int) {
  require 1 <= last < days.size
  require every i in 1..days.size { improves_on(days[i], days[i - 1], thrill_wanted) }
  claim improves_on(days[last], days[0], thrill_wanted)

  // Of two riders who were helped, the one who comes first keeps the gain.
  if last > 1 { the_last_day_is_the_best(days, last - 1, thrill_wanted) }
}
