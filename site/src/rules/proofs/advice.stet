// Lemmas that show that cures never go round in a circle.
part of advice

// The rider who is advised on the earlier day does better on the later one, at no cost to anyone
// who comes before them. No day is an advance on itself.
spec fn is_an_advance(later: Day, earlier: Day, position: Int, thrill_wanted: Int) -> Bool {
  was = earlier.runs.get(position) else return false
  now = later.runs.get(position) else return false
  later.riders == earlier.riders
    and later.runs.size == earlier.runs.size
    and was.outcome != :finished
    and (now.outcome == :finished or now.last().along > was.last().along)
    and every other, run in later.runs {
      if comes_before(other, position, later.riders) { is_content(run, thrill_wanted) }
    }
}

spec fn improves_on(later: Day, earlier: Day, thrill_wanted: Int) -> Bool {
  any position in 0..earlier.runs.size { is_an_advance(later, earlier, position, thrill_wanted) }
}

proof fn a_cure_improves_the_day(
  hill: Hill,
  thrill_wanted: Int,
  course: Course,
  day: Day,
  changed: Course,
  next: Day,
) {
  require survey(hill, course) returns _, survey(hill, changed) returns _
  require is_whole_day(day, day.riders, hill, course), is_whole_day(next, day.riders, hill, changed)
  require takes_a_cure(day, course, changed, thrill_wanted)
  claim improves_on(next, day, thrill_wanted)

  if examine(day, course, thrill_wanted) is :fall(fall) {
    prove is_an_advance(next, day, fall.position, thrill_wanted)
  }
}

proof fn the_last_day_is_the_best(days: [Day], last: Size, thrill_wanted: Int) {
  require 1 <= last < days.size
  require every i in 1..days.size { improves_on(days[i], days[i - 1], thrill_wanted) }
  claim improves_on(days[last], days[0], thrill_wanted)

  // Of two riders who were helped, the one who comes first keeps the gain.
  if last > 1 { the_last_day_is_the_best(days, last - 1, thrill_wanted) }
}
