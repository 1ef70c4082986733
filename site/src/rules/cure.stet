// Finds what would cure a spill, by running the day again with one of the bend's sliders changed.
// One more trial, with no steam, finds whether that caused it.
import ./course { Bend, Course, Tilt, Width, is_reshaped, least_tilt, most_tilt, widest }
import ./day { Day, later_riders_change_nothing, send_down }
import ./goals { Goal }
import ./hill { Hill }
import ./report { trouble_spot }
import ./rider { Rider, Role }
import ./run { Run }
import ./track { Track, survey }

const tilt_span = most_tilt - least_tilt

// The run of `riders[position]`, which ended early at `bends[index]`. The bends are a course's,
// since a Course itself can't be passed to Wasm.
pub data Mishap {
  run: Run,
  riders: List<Rider>,
  position: Size,
  thrill_wanted: Int,
  track: Track,
  bends: List<Bend>,
  index: Size,
} where position < riders.size and index < bends.size

pub fn Mishap.bend(self) -> Bend { @bends[@index] }

fn Mishap.course(self) -> Course {
  Course.of(@bends) else panic("the bends are too close together")
}

// Whether shaping the bend like this helps the rider, and spares everyone who comes before them.
pub fn Mishap.is_cured_by(self, width: Width, tilt: Tilt) -> Bool {
  // The verdict is what the player would see, on setting the sliders and sending everyone again.
  claim every course: Course {
    every seen: Day {
      if @is_retried_on(seen, course, width, tilt) { result == @is_cured_on(seen) }
    }
  }

  var changed = @course()
  changed.shape(@index, width, tilt)
  day = @trial_on(changed)
  prove every course: Course {
    every seen: Day {
      if @is_retried_on(seen, course, width, tilt) {
        identical(seen.track, day.track) and identical(seen.runs[..day.runs.size], day.runs[..])
      }
    }
  } by {
    later_riders_change_nothing(day, seen, day.runs.size)
  }

  @is_harmless_on(day) and @is_helped_on(day)
}

// The day on a changed course, as far as the last rider who matters.
pub fn Mishap.trial_on(self, changed: Course) -> Day {
  send_down(@riders[..@riders_to_try()], survey(@track.hill, changed))
}

// Whether a trial spares everyone who comes before the rider.
pub fn Mishap.is_harmless_on(self, day: Day) -> Bool {
  for other, run in day.runs {
    if @must_spare(other) and spoils_a_goal(run, @thrill_wanted) { return false }
  }

  true
}

// Whether the rider would do better on the same course, with no steam all day.
pub fn Mishap.is_caused_by_steam(self) -> Bool {
  claim every course: Course {
    every seen: Day {
      if @is_retried_without_steam(seen, course) { result == @does_better_on(seen) }
    }
  }

  same = @course()
  day = send_down(@riders[..=@position], survey(@track.hill.without_steam(), same))
  prove every course: Course {
    every seen: Day {
      if @is_retried_without_steam(seen, course) {
        identical(seen.track, day.track) and identical(seen.runs[@position], day.runs[@position])
      }
    }
  } by {
    later_riders_change_nothing(day, seen, day.runs.size)
  }

  @is_helped_on(day)
}

fn Mishap.is_helped_on(self, day: Day) -> Bool {
  retry = day.runs[@position]
  if retry.outcome is :spilled(_) and trouble_spot(retry, day.track) == @index { return false }

  // No trial moves the course's middle line, so distances along it can be compared.
  retry.outcome == :finished or retry.last().along > @run.last().along
}

fn spoils_a_goal(run: Run, thrill_wanted: Int) -> Bool {
  claim result == not is_content(run, thrill_wanted)

  Goal.all.any(goal => goal.is_spoiled_by(run, thrill_wanted))
}

table rank(role: Role) -> Int {
  :beginner  => 1
  :daredevil => 2
  :regular   => 3
}

fn Mishap.must_spare(self, other: Size) -> Bool {
  (rank(@riders[other].role), other) < (rank(@riders[@position].role), @position)
}

// Later riders make no difference to earlier ones, so a trial stops after the last one who matters.
fn Mishap.riders_to_try(self) -> Size {
  claim @position < result <= @riders.size
  claim every later in result..@riders.size { not comes_before(later, @position, @riders) }

  for other in reverse @position + 1..@riders.size {
    if @must_spare(other) { return other + 1 }
  }

  @position + 1
}

// The advice takes the beginners, then the daredevil, then the rest, and each kind as they start.
pub spec fn comes_before(one: Int, other: Int, riders: [Rider]) -> Bool {
  match (riders[one].role, riders[other].role) {
    (:beginner, :daredevil | :regular) | (:daredevil, :regular) => true
    (first, second) => first == second and one < other
  }
}

// Everyone has gone down again, with only that bend's sliders changed.
spec fn Mishap.is_retried_on(self, day: Day, changed: Course, width: Width, tilt: Tilt) -> Bool {
  is_reshaped(changed.bends, @bends, @index, width, tilt)
    and is_whole_day(day, @riders, @track.hill, changed)
}

spec fn Mishap.is_retried_without_steam(self, day: Day, course: Course) -> Bool {
  course.bends == @bends and is_whole_day(day, @riders, @track.hill.without_steam(), course)
}

pub spec fn is_whole_day(day: Day, riders: [Rider], hill: Hill, course: Course) -> Bool {
  day.riders == riders
    and day.runs.size == riders.size
    and identical(day.track, survey(hill, course))
}

spec fn Mishap.is_cured_on(self, day: Day) -> Bool {
  @does_better_on(day) and @spares_the_earlier_on(day)
}

// Everyone who comes before the rider is still content.
pub spec fn Mishap.spares_the_earlier_on(self, day: Day) -> Bool {
  every other, run in day.runs {
    if comes_before(other, @position, @riders) { is_content(run, @thrill_wanted) }
  }
}

pub spec fn is_content(run: Run, thrill_wanted: Int) -> Bool {
  run.outcome == :finished and (run.rider.role != :daredevil or run.thrill >= thrill_wanted)
}

// On this day, the rider gets further down the course, and doesn't spill at the same bend.
spec fn Mishap.does_better_on(self, day: Day) -> Bool {
  retry = day.runs.get(@position) else return false
  match retry.outcome {
    :finished => true
    :stalled => retry.last().along > @run.last().along
    :spilled(_) =>
      retry.last().along > @run.last().along and trouble_spot(retry, day.track) != @index
  }
}

// `change` is in degrees from the present tilt.
pub fn Mishap.is_cured_by_tilting(self, change: Int) -> Bool {
  // The searches' claims are stated in this, so it has to say which way is more.
  claim result == any tilt: Tilt {
    tilt - @bends[@index].tilt == change and @is_cured_by(@bends[@index].width, tilt)
  }

  Tilt.of(@bend().tilt + change) is some(tilt) and @is_cured_by(@bend().width, tilt)
}

pub spec fn Mishap.has_curing_tilt(self) -> Bool {
  any tilt: Tilt {
    tilt != @bends[@index].tilt and @is_cured_by_tilting(tilt - @bends[@index].tilt)
  }
}

// The cure that's nearest to the present tilt. On a tie, it's the lesser.
pub fn Mishap.curing_tilt(self) -> Tilt? {
  spec now = @bends[@index].tilt
  claim (result is none) == not @has_curing_tilt()
  claim if result is some(tilt) { tilt != now and @is_cured_by(@bends[@index].width, tilt) }
  claim if result is some(tilt) {
    every gap in 1..(tilt - now).abs() {
      not @is_cured_by_tilting(-gap) and not @is_cured_by_tilting(gap)
    }
  }

  claim if result is some(tilt) and tilt > now { not @is_cured_by_tilting(now - tilt) }

  for gap in 1..=tilt_span {
    if @is_cured_by_tilting(-gap) { return Tilt.of(@bend().tilt - gap) }
    if @is_cured_by_tilting(gap) { return Tilt.of(@bend().tilt + gap) }
  }

  none
}

// The least greater width that's a cure.
pub fn Mishap.curing_width(self) -> Width? {
  spec now = @bends[@index]
  claim if result is some(width) { width > now.width and @is_cured_by(width, now.tilt) }
  claim every wider: Width {
    if wider > now.width and @is_cured_by(wider, now.tilt) {
      result is some(width) and width <= wider
    }
  }

  Bend { width, tilt, .. } = @bend()
  for wider in width + 1..=widest {
    if @is_cured_by(wider, tilt) { return wider }
  }

  none
}

pub type Tilting = less | more | neither

// The way from the present tilt to a cure, if there is one.
pub fn Mishap.way_to(self, cure: Tilt?) -> Tilting {
  tilt = cure else return :neither
  if tilt < @bend().tilt { :less } else { :more }
}
