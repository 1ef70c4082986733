// Finds what would cure a spill, by running the day again with one of the bend's sliders changed.
import ./course { Bend, Course, Tilt, Width, is_reshaped, least_tilt, most_tilt, widest }
import ./day { Day, later_riders_change_nothing, send_down }
import ./report { trouble_spot }
import ./rider { Rider }
import ./run { Run }
import ./track { Track, survey }

const tilt_span = most_tilt - least_tilt

// A run that went off an edge at `bends[index]`. `earlier` has the riders who packed the ground for
// it, and those who came later make no difference. The bends are a course's, since a Course itself
// can't be passed to Wasm.
pub data Fall { run: Run, earlier: List<Rider>, track: Track, bends: List<Bend>, index: Size }
  where index < bends.size

pub fn Fall.bend(self) -> Bend { @bends[@index] }

// Whether, with the bend shaped like this, the rider gets further and doesn't spill there.
pub fn Fall.is_cured_by(self, width: Width, tilt: Tilt) -> Bool {
  // The verdict is what the player would see, on setting the sliders and sending everyone again.
  claim every course: Course {
    every seen: Day {
      if @is_retried_on(seen, course, width, tilt) { result == @is_cured_on(seen) }
    }
  }

  var changed = Course.of(@bends) else panic("the bends are too close together")
  changed.shape(@index, width, tilt)
  day = send_down(@earlier + [@run.rider], survey(@track.hill, changed))
  prove every course: Course {
    every seen: Day {
      if @is_retried_on(seen, course, width, tilt) {
        identical(seen.track, day.track)
          and identical(seen.runs[@earlier.size], day.runs[@earlier.size])
      }
    }
  } by {
    prove identical(course, changed)
    later_riders_change_nothing(day, seen, @earlier.size + 1)
  }

  retry = day.runs[@earlier.size]
  if retry.outcome is :spilled(_) and trouble_spot(retry, day.track) == @index { return false }

  // The sliders don't move the course's middle line, so distances along it can be compared.
  retry.outcome == :finished or retry.last().along > @run.last().along
}

// This rider has gone down again after the same earlier ones, with only that bend's sliders
// changed. Anyone may follow them.
spec fn Fall.is_retried_on(self, day: Day, changed: Course, width: Width, tilt: Tilt) -> Bool {
  is_reshaped(changed.bends, @bends, @index, width, tilt)
    and @earlier.size < day.runs.size
    and day.riders[..@earlier.size + 1] == @earlier + [@run.rider]
    and identical(day.track, survey(@track.hill, changed))
}

// On this day, the rider gets further down the course, and doesn't spill at the same bend.
spec fn Fall.is_cured_on(self, day: Day) -> Bool {
  retry = day.runs.get(@earlier.size) else return false
  match retry.outcome {
    :finished => true
    :stalled => retry.last().along > @run.last().along
    :spilled(_) =>
      retry.last().along > @run.last().along and trouble_spot(retry, day.track) != @index
  }
}

// `change` is in degrees from the present tilt.
pub fn Fall.is_cured_by_tilting(self, change: Int) -> Bool {
  // The searches' claims are stated in this, so it has to say which way is more.
  claim result == any tilt: Tilt {
    tilt - @bends[@index].tilt == change and @is_cured_by(@bends[@index].width, tilt)
  }

  Tilt.of(@bend().tilt + change) is some(tilt) and @is_cured_by(@bend().width, tilt)
}

pub spec fn Fall.has_curing_tilt(self) -> Bool {
  any tilt: Tilt {
    tilt != @bends[@index].tilt and @is_cured_by_tilting(tilt - @bends[@index].tilt)
  }
}

pub type Tilting = less | more | neither

// The way to the cure that's nearest to the present tilt. On a tie, it's less.
pub fn Fall.tilting_that_cures(self) -> Tilting {
  claim (result == :neither) == not @has_curing_tilt()

  claim if result == :less {
    any gap in 1..=tilt_span {
      @is_cured_by_tilting(-gap) and every nearer in 1..gap { not @is_cured_by_tilting(nearer) }
    }
  }

  claim if result == :more {
    any gap in 1..=tilt_span {
      @is_cured_by_tilting(gap) and every as_near in 1..=gap { not @is_cured_by_tilting(-as_near) }
    }
  }

  for gap in 1..=tilt_span {
    if @is_cured_by_tilting(-gap) { return :less }
    if @is_cured_by_tilting(gap) { return :more }
  }

  :neither
}

pub fn Fall.is_cured_by_widening(self) -> Bool {
  claim result == any wider: Width {
    wider > @bends[@index].width and @is_cured_by(wider, @bends[@index].tilt)
  }

  Bend { width, tilt, .. } = @bend()
  for wider in width + 1..=widest {
    if @is_cured_by(wider, tilt) { return true }
  }

  false
}
