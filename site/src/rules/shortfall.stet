// Finds the nudge that gives the daredevil the most thrill, by running the day again with each.
import ./course { Bend, Course }
import ./day { Day, is_whole_day, later_riders_change_nothing, send_down }
import ./hill { Hill }
import ./nudge { Nudge, is_nudged }
import ./rider { Rider }
import ./track { survey }

// `riders[position]` finished with `thrill`, and wanted more. The bends are a course's, since a
// Course itself can't be passed to Wasm.
pub data Shortfall {
  riders: List<Rider>,
  finished: List<Bool>,
  position: Size,
  thrill: Int,
  thrill_wanted: Int,
  hill: Hill,
  bends: List<Bend>,
} where position < riders.size and finished.size == riders.size

// A nudge that helps, and the thrill that it gives.
pub data Tip { index: Size, nudge: Nudge, thrill: Int }

// The rider's new thrill, or none if the nudge can't be made or doesn't help.
pub fn thrill_after(shortfall: Shortfall, index: Size, nudge: Nudge) -> Int? {
  require index < shortfall.bends.size

  // The verdict is what the player would see, on making the nudge and sending everyone again.
  claim every course: Course {
    every seen: Day {
      if is_retried_on(shortfall, seen, course, index, nudge) {
        if gains_thrill_safely_on(shortfall, seen) {
          result == some(seen.runs[shortfall.position].thrill)
        } else {
          result is none
        }
      }
    }
  }

  claim if result is not none { nudge.applied_to(shortfall.bends, index) is not none }

  changed = try nudge.applied_to(shortfall.bends, index)
  day = send_down(shortfall.riders, survey(shortfall.hill, changed))
  prove every course: Course {
    every seen: Day {
      if is_retried_on(shortfall, seen, course, index, nudge) {
        identical(seen.runs[..], day.runs[..])
      }
    }
  } by {
    later_riders_change_nothing(day, seen, day.runs.size)
  }

  for position, run in day.runs {
    if shortfall.finished[position] and run.outcome != :finished { return none }
  }

  thrill = day.runs[shortfall.position].thrill
  if thrill > shortfall.thrill { thrill } else { none }
}

// Everyone has gone down again, with only that nudge made.
spec fn is_retried_on(
  shortfall: Shortfall,
  day: Day,
  changed: Course,
  index: Int,
  nudge: Nudge,
) -> Bool {
  is_nudged(changed.bends, shortfall.bends, index, nudge)
    and is_whole_day(day, shortfall.riders, shortfall.hill, changed)
}

// On this day the rider has more thrill, and everyone who finished still finishes.
spec fn gains_thrill_safely_on(shortfall: Shortfall, day: Day) -> Bool {
  retry = day.runs.get(shortfall.position) else return false
  retry.thrill > shortfall.thrill and every position, has_finished in shortfall.finished {
    if has_finished { day.runs.get(position)?.outcome == :finished }
  }
}

// The helping nudge that gives most. On a tie it's the upper bend's, and then the earlier nudge.
pub fn best_tip(shortfall: Shortfall) -> Tip? {
  claim gives_what_it_says(shortfall, result)
  claim every index in 0..shortfall.bends.size {
    every nudge: Nudge { is_covered_by(shortfall, result, index, nudge) }
  }

  var best: Tip? = none
  for index in 0..shortfall.bends.size {
    for done, nudge in Nudge.all {
      invariant gives_what_it_says(shortfall, best) and is_best_before(shortfall, best, index, done)

      thrill = thrill_after(shortfall, index, nudge) else continue
      if best is some(tip) and tip.thrill >= thrill { continue }
      best = Tip { index, nudge, thrill }
    }
  }

  best
}

// The tip's nudge helps, and gives just that thrill.
spec fn gives_what_it_says(shortfall: Shortfall, best: Tip?) -> Bool {
  tip = best else return true
  tip.index < shortfall.bends.size
    and thrill_after(shortfall, tip.index, tip.nudge) == some(tip.thrill)
}

// The search has tried the bends above `next`, and the first `done` nudges of that one.
spec fn is_best_before(shortfall: Shortfall, best: Tip?, next: Int, done: Int) -> Bool {
  (if best is some(tip) {
    tip.index < next or (tip.index == next and Int(tip.nudge) < done)
  })
    and every index in 0..shortfall.bends.size {
      every nudge: Nudge {
        if index < next or (index == next and Int(nudge) < done) {
          is_covered_by(shortfall, best, index, nudge)
        }
      }
    }
}

// If this nudge helps, there's a tip. It gives more, or as much and comes no later in the order.
spec fn is_covered_by(shortfall: Shortfall, best: Tip?, index: Size, nudge: Nudge) -> Bool {
  require index < shortfall.bends.size

  thrill = thrill_after(shortfall, index, nudge) else return true
  tip = best else return false
  comes_first = tip.index < index or (tip.index == index and Int(tip.nudge) <= Int(nudge))
  tip.thrill > thrill or (tip.thrill == thrill and comes_first)
}
