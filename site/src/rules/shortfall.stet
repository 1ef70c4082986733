// Finds the nudge that gives the daredevil the most thrill, by running the day again with each.
import ./course { Bend, Course }
import ./cure { is_whole_day }
import ./day { Day, later_riders_change_nothing, send_down }
import ./hill { Hill }
import ./nudge { Nudge, is_nudged }
import ./rider { Rider }
import ./track { survey }

// `riders[position]` finished with `thrill`, and wanted more. The bends are a course's, since a
// Course itself can't be passed to Wasm.
pub data Shortfall {
  riders: List<Rider>,
  finished: List<Bool>,
  position: Size,
  thrill: Int,
  thrill_wanted: Int,
  hill: Hill,
  bends: List<Bend>,
} where position < riders.size and finished.size == riders.size

// A nudge that helps, and the thrill that it gives.
pub data Tip { index: Size, nudge: Nudge, thrill: Int }

// The rider's new thrill, or none if the nudge can't be made or doesn't help.
pub fn Shortfall.thrill_after(self, index: Size, nudge: Nudge) -> Int? {
  require index < @bends.size

  // The verdict is what the player would see, on making the nudge and sending everyone again.
  claim every course: Course {
    every seen: Day {
      if @is_retried_on(seen, course, index, nudge) {
        result == if @is_helped_on(seen) { some(seen.runs[@position].thrill) } else { none }
      }
    }
  }

  claim if result is not none { nudge.applied_to(@bends, index) is not none }

  changed = try nudge.applied_to(@bends, index)
  day = send_down(@riders, survey(@hill, changed))
  for position, run in day.runs {
    if @finished[position] and run.outcome != :finished { return none }
  }

  thrill = day.runs[@position].thrill
  if thrill > @thrill { thrill } else { none }
}

// Everyone has gone down again, with only that nudge made.
pub spec fn Shortfall.is_retried_on(
  self,
  day: Day,
  changed: Course,
  index: Int,
  nudge: Nudge,
) -> Bool {
  is_nudged(changed.bends, @bends, index, nudge) and is_whole_day(day, @riders, @hill, changed)
}

pub spec fn Shortfall.is_helped_on(self, day: Day) -> Bool {
  retry = day.runs.get(@position) else return false
  retry.thrill > @thrill and every position, has_finished in @finished {
    if has_finished { day.runs.get(position)?.outcome == :finished }
  }
}

// The helping nudge that gives most. On a tie it's the upper bend's, and then the earlier nudge.
pub fn Shortfall.best_tip(self) -> Tip? {
  var best: Tip? = none
  for index in 0..@bends.size {
    for nudge in Nudge.all {
      thrill = @thrill_after(index, nudge) else continue
      if best is some(tip) and tip.thrill >= thrill { continue }
      best = Tip { index, nudge, thrill }
    }
  }

  best
}
