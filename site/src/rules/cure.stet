// Finds what would cure a spill, by running the day again with one of the bend's sliders changed.
// One more trial, with no steam, finds whether that caused it.
import ./course { Bend, Course, Tilt, Width, is_reshaped, least_tilt, most_tilt, widest }
import ./day { Day, is_whole_day, later_riders_change_nothing, send_down }
import ./mishap { Mishap }
import ./report { trouble_spot }
import ./track { survey }

const tilt_span = most_tilt - least_tilt

// Whether shaping the bend like this helps the rider, and spares everyone who comes before them.
pub fn is_cured_by(fall: Mishap, width: Width, tilt: Tilt) -> Bool {
  // The verdict is what the player would see, on setting the sliders and sending everyone again.
  claim every course: Course {
    every seen: Day {
      if is_retried_on(fall, seen, course, width, tilt) { result == is_cured_on(fall, seen) }
    }
  }

  var changed = fall.course()
  changed.shape(fall.index, width, tilt)
  day = fall.trial_on(changed)
  prove every course: Course {
    every seen: Day {
      if is_retried_on(fall, seen, course, width, tilt) {
        identical(seen.track, day.track) and identical(seen.runs[..day.runs.size], day.runs[..])
      }
    }
  } by {
    later_riders_change_nothing(day, seen, day.runs.size)
  }

  fall.is_harmless_on(day) and gets_past_the_spill_on(fall, day)
}

// Whether the rider would do better on the same course, with no steam all day.
pub fn is_caused_by_steam(fall: Mishap) -> Bool {
  claim every course: Course {
    every seen: Day {
      if is_retried_without_steam(fall, seen, course) { result == does_better_on(fall, seen) }
    }
  }

  same = fall.course()
  day = send_down(fall.riders[..=fall.position], survey(fall.track.hill.without_steam(), same))
  prove every course: Course {
    every seen: Day {
      if is_retried_without_steam(fall, seen, course) {
        identical(seen.track, day.track)
          and identical(seen.runs[fall.position], day.runs[fall.position])
      }
    }
  } by {
    later_riders_change_nothing(day, seen, day.runs.size)
  }

  gets_past_the_spill_on(fall, day)
}

fn gets_past_the_spill_on(fall: Mishap, day: Day) -> Bool {
  retry = day.runs[fall.position]
  if retry.outcome is :spilled(_) and trouble_spot(retry, day.track) == fall.index { return false }

  // No trial moves the course's middle line, so distances along it can be compared.
  retry.outcome == :finished or retry.last().along > fall.run.last().along
}

// Everyone has gone down again, with only that bend's sliders changed.
spec fn is_retried_on(fall: Mishap, day: Day, changed: Course, width: Width, tilt: Tilt) -> Bool {
  is_reshaped(changed.bends, fall.bends, fall.index, width, tilt)
    and is_whole_day(day, fall.riders, fall.track.hill, changed)
}

spec fn is_retried_without_steam(fall: Mishap, day: Day, course: Course) -> Bool {
  course.bends == fall.bends
    and is_whole_day(day, fall.riders, fall.track.hill.without_steam(), course)
}

spec fn is_cured_on(fall: Mishap, day: Day) -> Bool {
  does_better_on(fall, day) and fall.spares_the_earlier_on(day)
}

// On this day, the rider gets further down the course, and doesn't spill at the same bend.
spec fn does_better_on(fall: Mishap, day: Day) -> Bool {
  retry = day.runs.get(fall.position) else return false
  match retry.outcome {
    :finished => true
    :stalled => retry.last().along > fall.run.last().along
    :spilled(_) =>
      retry.last().along > fall.run.last().along and trouble_spot(retry, day.track) != fall.index
  }
}

pub spec fn has_curing_tilt(fall: Mishap) -> Bool {
  now = fall.bends[fall.index]
  any tilt: Tilt { tilt != now.tilt and is_cured_by(fall, now.width, tilt) }
}

// The cure that's nearest to the present tilt. On a tie, it's the lesser.
pub fn curing_tilt(fall: Mishap) -> Tilt? {
  spec now = fall.bends[fall.index]
  claim (result is none) == not has_curing_tilt(fall)
  claim if result is some(tilt) { tilt != now.tilt and is_cured_by(fall, now.width, tilt) }
  claim every other: Tilt {
    if other != now.tilt and is_cured_by(fall, now.width, other) {
      result is some(tilt) and is_preferred_to(tilt, other, now.tilt)
    }
  }

  Bend { width, tilt, .. } = fall.bend()
  for gap in 1..=tilt_span {
    if Tilt.of(tilt - gap) is some(less) and is_cured_by(fall, width, less) { return less }
    if Tilt.of(tilt + gap) is some(more) and is_cured_by(fall, width, more) { return more }
  }

  none
}

// `tilt` is nearer to the present one than `other` is, or as near and no greater.
spec fn is_preferred_to(tilt: Int, other: Int, present: Int) -> Bool {
  (gap, other_gap) = ((tilt - present).abs(), (other - present).abs())
  gap < other_gap or (gap == other_gap and tilt <= other)
}

// The least greater width that's a cure.
pub fn curing_width(fall: Mishap) -> Width? {
  spec now = fall.bends[fall.index]
  claim if result is some(width) { width > now.width and is_cured_by(fall, width, now.tilt) }
  claim every wider: Width {
    if wider > now.width and is_cured_by(fall, wider, now.tilt) {
      result is some(width) and width <= wider
    }
  }

  Bend { width, tilt, .. } = fall.bend()
  for wider in width + 1..=widest {
    if is_cured_by(fall, wider, tilt) { return wider }
  }

  none
}
