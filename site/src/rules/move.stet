// Finds the move of a bend that gets a rider closest to the finish, by running the day again with
// each.
import ./course { Course }
import ./day { Day, is_whole_day, later_riders_change_nothing }
import ./mishap { Mishap }
import ./nudge { Nudge, is_nudged }
import ./run { Run }
import ./track { Track }

pub type Gain = finishes | closer(meters: Int)

// A nudge that gets the rider closer, and by how much.
pub data Move { index: Size, nudge: Nudge, gain: Gain }

// How far from the end of its track a run ended, rounded up. A track is a whole number of meters.
pub fn meters_short(run: Run, track: Track) -> Int {
  spec end = track.stations.size - 1
  spec along = run.last().along
  claim if 0.0 <= along <= F64(end) { F64(end - result) <= along < F64(end - result + 1) }
  claim if F64(end) <= along <= 1e9 { result == 0 }

  track.stations.size - 1 - track.meter_at(run.last().along)
}

fn Gain.beats(self, other: Gain) -> Bool {
  match (self, other) {
    (_, :finishes) => false
    (:finishes, _) => true
    (:closer(meters), :closer(others)) => meters > others
  }
}

// Returns none if the move can't be made, or gets the rider no closer. It's none too if it harms
// someone who comes before them, since the next day's advice might be to move the bend back.
pub fn gain_from(mishap: Mishap, index: Size, nudge: Nudge) -> Gain? {
  require index < mishap.bends.size

  // The verdict is what the player would see, on making the move and sending everyone again.
  claim every course: Course {
    every seen: Day {
      if is_retried_on(mishap, seen, course, index, nudge) {
        if result is some(gain) {
          is_gained_on(mishap, seen, gain)
        } else {
          not gets_closer_safely_on(mishap, seen)
        }
      }
    }
  }

  claim if result is not none { nudge.applied_to(mishap.bends, index) is not none }

  day = mishap.trial_on(try nudge.applied_to(mishap.bends, index))
  prove every course: Course {
    every seen: Day {
      if is_retried_on(mishap, seen, course, index, nudge) {
        identical(seen.track, day.track) and identical(seen.runs[..day.runs.size], day.runs[..])
      }
    }
  } by {
    later_riders_change_nothing(day, seen, day.runs.size)
  }

  if not mishap.is_harmless_on(day) { return none }
  retry = day.runs[mishap.position]
  if retry.outcome == :finished { return :finishes }
  meters = meters_short(mishap.run, mishap.track) - meters_short(retry, day.track)
  if meters > 0 { :closer(meters) } else { none }
}

// Everyone has gone down again, with only that nudge made.
spec fn is_retried_on(mishap: Mishap, day: Day, changed: Course, index: Int, nudge: Nudge) -> Bool {
  is_nudged(changed.bends, mishap.bends, index, nudge)
    and is_whole_day(day, mishap.riders, mishap.track.hill, changed)
}

// On this day the rider gets closer, and everyone who comes before them is still content.
spec fn gets_closer_safely_on(mishap: Mishap, day: Day) -> Bool {
  retry = day.runs.get(mishap.position) else return false
  mishap.spares_the_earlier_on(day)
    and (retry.outcome == :finished
      or meters_short(retry, day.track) < meters_short(mishap.run, mishap.track))
}

// They're helped by just this much.
pub spec fn is_gained_on(mishap: Mishap, day: Day, gain: Gain) -> Bool {
  retry = day.runs.get(mishap.position) else return false
  gets_closer_safely_on(mishap, day) and match gain {
    :finishes => retry.outcome == :finished
    :closer(meters) => retry.outcome != :finished
      and meters_short(retry, day.track) + meters == meters_short(mishap.run, mishap.track)
  }
}

// Tries the mishap's bend and the one above. A tie goes to the upper, and then the earlier nudge.
pub fn best_move(mishap: Mishap) -> Move? {
  claim gains_what_it_says(mishap, result)
  claim every index in 0..mishap.bends.size {
    every nudge: Nudge { is_covered_by(mishap, result, index, nudge) }
  }

  var best: Move? = none
  for index in max(mishap.index - 1, 0)..=mishap.index {
    for done, nudge in Nudge.all {
      invariant gains_what_it_says(mishap, best) and is_best_before(mishap, best, index, done)

      if not nudge.is_a_move() { continue }
      gain = gain_from(mishap, index, nudge) else continue
      if best is some(move) and not gain.beats(move.gain) { continue }
      best = Move { index, nudge, gain }
    }
  }

  best
}

spec fn is_tried(mishap: Mishap, index: Int, nudge: Nudge) -> Bool {
  index >= 0
    and (index == mishap.index or index == mishap.index - 1)
    and (nudge.x != 0 or nudge.y != 0)
}

// The move is one of those to try, and gains just that much.
spec fn gains_what_it_says(mishap: Mishap, best: Move?) -> Bool {
  move = best else return true
  is_tried(mishap, move.index, move.nudge)
    and gain_from(mishap, move.index, move.nudge) == some(move.gain)
}

// The search has tried the bends above `next`, and the first `done` nudges of that one.
spec fn is_best_before(mishap: Mishap, best: Move?, next: Int, done: Int) -> Bool {
  (if best is some(move) {
    move.index < next or (move.index == next and Int(move.nudge) < done)
  })
    and every index in 0..mishap.bends.size {
      every nudge: Nudge {
        if index < next or (index == next and Int(nudge) < done) {
          is_covered_by(mishap, best, index, nudge)
        }
      }
    }
}

// If this move helps, there's a best. It gains more, or as much and comes no later in the order.
spec fn is_covered_by(mishap: Mishap, best: Move?, index: Size, nudge: Nudge) -> Bool {
  require index < mishap.bends.size

  if not is_tried(mishap, index, nudge) { return true }
  gain = gain_from(mishap, index, nudge) else return true
  move = best else return false
  if move.gain == gain {
    return move.index < index or (move.index == index and Int(move.nudge) <= Int(nudge))
  }

  :closer(most) = move.gain else return true
  gain is :closer(meters) and meters < most
}
