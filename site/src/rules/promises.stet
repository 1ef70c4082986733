// What a player can count on after taking the advice. None of this runs, so nothing would import it
// as a module. As a part, it's proved whenever the page is.
part of advice

import ./course { Course, is_reshaped }
import ./cure { is_cured_by }
import ./day { Day, is_whole_day, later_riders_change_nothing }
import ./finding { examine }
import ./hill { Hill }
import ./mishap { comes_before, is_content }
import ./move { is_gained_on, meters_short }
import ./nudge { is_nudged }
import ./rider { Rider }
import ./track { sliders_keep_the_line, survey }

// A player who presses "Try it" and sends the riders gets the thrill that the advice names, which
// is more than before. Nobody who finished fails to.
pub proof fn a_nudge_keeps_its_promise(
  hill: Hill,
  thrill_wanted: Int,
  course: Course,
  day: Day,
  changed: Course,
  next: Day,
) {
  require survey(hill, course) returns _, survey(hill, changed) returns _
  require is_whole_day(day, day.riders, hill, course), is_whole_day(next, day.riders, hill, changed)
  require takes_the_nudge(day, course, changed, thrill_wanted)
  claim every i, run in day.runs {
    if run.outcome == :finished { next.runs[i].outcome == :finished }
  }

  claim if examine(day, course, thrill_wanted) is :shortfall(shortfall) {
    thrill = next.runs[shortfall.position].thrill
    best_tip(shortfall)?.thrill == some(thrill) and thrill > day.runs[shortfall.position].thrill
  }
}

// A player who tries the advised move and sends the riders sees that rider finish, or end just as
// much closer as they were told. Everyone who comes before that rider is still content.
pub proof fn a_move_keeps_its_promise(
  hill: Hill,
  thrill_wanted: Int,
  course: Course,
  day: Day,
  changed: Course,
  next: Day,
) {
  require survey(hill, course) returns _, survey(hill, changed) returns _
  require is_whole_day(day, day.riders, hill, course), is_whole_day(next, day.riders, hill, changed)
  require takes_the_move(day, course, changed, thrill_wanted)
  claim if examine(day, course, thrill_wanted) is :fall(found) | :stall(found) {
    best_move(found) is some(move) and is_gained_on(found, next, move.gain)
  }
}

// However many times a player takes the advice, by its nudge, its move or any cure for its fall,
// they never come back to the course that they started from.
pub proof fn advice_never_circles(
  riders: [Rider],
  hill: Hill,
  thrill_wanted: Int,
  courses: [Course],
  days: [Day],
) {
  require courses.size >= 2, days.size == courses.size
  require every course in courses { survey(hill, course) returns _ }
  require every i, day in days { is_whole_day(day, riders, hill, courses[i]) }
  require every i in 1..days.size {
    takes_a_cure(days[i - 1], courses[i - 1], courses[i], thrill_wanted)
      or takes_the_move(days[i - 1], courses[i - 1], courses[i], thrill_wanted)
      or (has_one_daredevil(riders)
        and takes_the_nudge(days[i - 1], courses[i - 1], courses[i], thrill_wanted))
  }

  claim courses[courses.size - 1] != courses[0]

  // Each day improves on the one before, but the same course would give the same day.
  prove every i in 1..days.size { improves_on(days[i], days[i - 1], thrill_wanted) } by {
    if takes_a_cure(days[i - 1], courses[i - 1], courses[i], thrill_wanted) {
      a_cure_improves_the_day(hill, thrill_wanted, courses[i - 1], days[i - 1], courses[i], days[i])
    } else if takes_the_move(days[i - 1], courses[i - 1], courses[i], thrill_wanted) {
      a_move_improves_the_day(hill, thrill_wanted, courses[i - 1], days[i - 1], courses[i], days[i])
    } else {
      a_nudge_improves_the_day(
        hill,
        thrill_wanted,
        courses[i - 1],
        days[i - 1],
        courses[i],
        days[i],
      )
    }
  }

  the_last_day_is_the_best(days, days.size - 1, thrill_wanted)
  if courses[courses.size - 1] == courses[0] {
    later_riders_change_nothing(days[0], days[days.size - 1], riders.size)
  }
}

// The day's advice is about a fall, and `changed` has that bend's sliders set to a cure.
spec fn takes_a_cure(day: Day, course: Course, changed: Course, thrill_wanted: Int) -> Bool {
  :fall(fall) = examine(day, course, thrill_wanted) else return false
  bend = changed.bends.get(fall.index) else return false
  is_reshaped(changed.bends, course.bends, fall.index, bend.width, bend.tilt)
    and is_cured_by(fall, bend.width, bend.tilt) returns _
    and is_cured_by(fall, bend.width, bend.tilt)
}

// The day's advice names a nudge, and `changed` is what its button makes of the course.
spec fn takes_the_nudge(day: Day, course: Course, changed: Course, thrill_wanted: Int) -> Bool {
  :shortfall(shortfall) = examine(day, course, thrill_wanted) else return false
  tip = best_tip(shortfall) else return false
  is_nudged(changed.bends, course.bends, tip.index, tip.nudge)
}

// The day's advice is about a fall or a stall, and `changed` has had the best move made.
spec fn takes_the_move(day: Day, course: Course, changed: Course, thrill_wanted: Int) -> Bool {
  examine(day, course, thrill_wanted) is :fall(found) | :stall(found)
    and best_move(found) is some(move)
    and is_nudged(changed.bends, course.bends, move.index, move.nudge)
}

// With two, a nudge for one could take thrill from the other.
spec fn has_one_daredevil(riders: [Rider]) -> Bool {
  every i, one in riders {
    every j, other in riders { i == j or one.role != :daredevil or other.role != :daredevil }
  }
}
