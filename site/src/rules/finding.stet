// Picks the rider whom the advice is about, on a day that's over.
import ./course { Course }
import ./day { Day }
import ./goals { Goal }
import ./mishap { Mishap }
import ./report { trouble_spot }
import ./run { Run }
import ./shortfall { Shortfall }
import ./track { Track }

// A fall is a spill off an edge. The advice on a fall, a stall or a shortfall takes trial days to
// work out, and the advice on a plain finding doesn't.
pub type Finding = perfect | fall(Mishap) | stall(Mishap) | shortfall(Shortfall) | plain(Run, Track)

// Looks at the first run that spoiled a goal, taking the goals in order of importance.
pub fn examine(day: Day, course: Course, thrill_wanted: Int) -> Finding {
  claim (result is :perfect) == every run in day.runs { urgency(run, thrill_wanted) == 0 }

  // The trials get the rider at fault, and this day's queue, goal, track and bends.
  claim if result is :fall(found) | :stall(found) {
    is_most_urgent(found.position, day.runs, thrill_wanted)
      and identical(found.run, day.runs[found.position])
      and found.riders == day.riders
      and found.thrill_wanted == thrill_wanted
      and identical(found.track, day.track)
      and found.bends == course.bends
      and (if result is :fall(_) { is_a_fall(found.run) } else { found.run.outcome == :stalled })
      and trouble_spot(found.run, day.track) == found.index
  }

  // So do the trials for more thrill, which are for a daredevil who finished. They know who else
  // did.
  claim if result is :shortfall(shortfall) {
    is_most_urgent(shortfall.position, day.runs, thrill_wanted)
      and day.runs[shortfall.position].rider.role == :daredevil
      and day.runs[shortfall.position].outcome == :finished
      and shortfall.thrill == day.runs[shortfall.position].thrill
      and shortfall.finished == day.runs.map(run => run.outcome == :finished)
      and shortfall.riders == day.riders[..day.runs.size]
      and shortfall.thrill_wanted == thrill_wanted
      and identical(shortfall.hill, day.track.hill)
      and shortfall.bends == course.bends
  }

  // The rest didn't finish, and only go without trials if they met an obstacle or there's no bend.
  claim if result is :plain(found, track) {
    identical(track, day.track) and any position, run in day.runs {
      is_most_urgent(position, day.runs, thrill_wanted)
        and identical(found, run)
        and run.outcome != :finished
        and not ((is_a_fall(run) or run.outcome == :stalled)
          and trouble_spot(run, day.track) is not none)
    }
  }

  for goal in Goal.all {
    position = day.runs.find_where(run => goal.is_spoiled_by(run, thrill_wanted)) else continue
    run = day.runs[position]
    if run.outcome == :finished {
      return :shortfall(Shortfall {
        riders: day.runs.map(it => it.rider),
        finished: day.runs.map(it => it.outcome == :finished),
        position,
        thrill: run.thrill,
        thrill_wanted,
        hill: day.track.hill,
        bends: course.bends,
      })
    }

    bend = trouble_spot(run, day.track)
    if (run.outcome == :stalled or run.went_off_an_edge()) and bend is some(index) {
      (riders, track, bends) = (day.riders, day.track, course.bends)
      found = Mishap { run, riders, position, thrill_wanted, track, bends, index }
      return if run.outcome == :stalled { :stall(found) } else { :fall(found) }
    }

    return :plain(run, day.track)
  }

  :perfect
}

// The rest is for claims.

// How much a run matters to the advice. It's 0 if the run spoiled nothing.
spec fn urgency(run: Run, thrill_wanted: Int) -> Int {
  match run.rider.role {
    :beginner if run.outcome != :finished => 3
    :daredevil if run.outcome != :finished or run.thrill < thrill_wanted => 2
    :regular if run.outcome != :finished => 1
    else => 0
  }
}

// This is the first of the runs that matter most.
spec fn is_most_urgent(position: Int, runs: [Run], thrill_wanted: Int) -> Bool {
  run = runs.get(position) else return false
  most = urgency(run, thrill_wanted)
  most > 0 and every i, other in runs {
    if i < position {
      urgency(other, thrill_wanted) < most
    } else {
      urgency(other, thrill_wanted) <= most
    }
  }
}

spec fn is_a_fall(run: Run) -> Bool { run.outcome is :spilled(:flew_off) | :spilled(:slid_in) }
