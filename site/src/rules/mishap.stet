// A run that ended early at a bend, and the trial days that look for a way to help its rider. The
// searches for a cure and for a move share these.
import ./course { Bend, Course }
import ./day { Day, send_down }
import ./goals { Goal }
import ./rider { Rider, Role }
import ./run { Run }
import ./track { Track, survey }

// The run of `riders[position]`, which ended early at `bends[index]`. The bends are a course's,
// since a Course itself can't be passed to Wasm.
pub data Mishap {
  run: Run,
  riders: List<Rider>,
  position: Size,
  thrill_wanted: Int,
  track: Track,
  bends: List<Bend>,
  index: Size,
} where position < riders.size and index < bends.size

pub fn Mishap.bend(self) -> Bend { @bends[@index] }

pub fn Mishap.course(self) -> Course {
  Course.of(@bends) else panic("the bends are too close together")
}

// The day on a changed course, as far as the last rider who matters.
pub fn Mishap.trial_on(self, changed: Course) -> Day {
  send_down(@riders[..@riders_to_try()], survey(@track.hill, changed))
}

// Whether a trial spares everyone who comes before the rider.
pub fn Mishap.is_harmless_on(self, day: Day) -> Bool {
  for other, run in day.runs {
    if @must_spare(other) and spoils_a_goal(run, @thrill_wanted) { return false }
  }

  true
}

fn spoils_a_goal(run: Run, thrill_wanted: Int) -> Bool {
  claim result == not is_content(run, thrill_wanted)

  Goal.all.any(goal => goal.is_spoiled_by(run, thrill_wanted))
}

table rank(role: Role) -> Int {
  :beginner  => 1
  :daredevil => 2
  :regular   => 3
}

fn Mishap.must_spare(self, other: Size) -> Bool {
  (rank(@riders[other].role), other) < (rank(@riders[@position].role), @position)
}

// Later riders make no difference to earlier ones, so a trial stops after the last one who matters.
fn Mishap.riders_to_try(self) -> Size {
  claim @position < result <= @riders.size
  claim every later in result..@riders.size { not comes_before(later, @position, @riders) }

  for other in reverse @position + 1..@riders.size {
    if @must_spare(other) { return other + 1 }
  }

  @position + 1
}

// The rest is for claims.

// Everyone who comes before the rider is still content.
pub spec fn Mishap.spares_the_earlier_on(self, day: Day) -> Bool {
  every other, run in day.runs {
    if comes_before(other, @position, @riders) { is_content(run, @thrill_wanted) }
  }
}

pub spec fn is_content(run: Run, thrill_wanted: Int) -> Bool {
  run.outcome == :finished and (run.rider.role != :daredevil or run.thrill >= thrill_wanted)
}

// The advice takes the beginners, then the daredevil, then the rest, and each kind as they start.
pub spec fn comes_before(one: Int, other: Int, riders: [Rider]) -> Bool {
  match (riders[one].role, riders[other].role) {
    (:beginner, :daredevil | :regular) | (:daredevil, :regular) => true
    (first, second) => first == second and one < other
  }
}
