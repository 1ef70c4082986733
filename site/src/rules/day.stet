// A day on the hill: the queue goes down one at a time, each on the ground that the others left.
import ./course { Course }
import ./ground { Cell, Ground }
import ./hill { Hill }
import ./rider { Rider }
import ./run { Run, feels_only_its_own_line, ride, rides_agree }
import ./track { Track, survey }

pub type Day {
  pub readonly track: Track,
  pub readonly riders: List<Rider>,
  pub readonly runs: List<Run>,
  pub readonly ground: Ground,
}
  // Each rider who has gone has exactly one run, and the runs are in starting order.
  claim @runs.size <= @riders.size
  claim every i in 0..@runs.size { @runs[i].rider == @riders[i] }
  // A cell bears the weight of just those sleds that crossed it.
  claim is_left_by(@ground, @runs)
  // Each rider goes down the day's track, on the ground that the earlier ones left.
  claim every i in 0..@runs.size {
    any left: Ground {
      is_left_by(left, @runs[..i]) and @runs[i].is_ride_on(@track, left)
    }
  }

spec fn is_left_by(ground: Ground, runs: [Run]) -> Bool {
  every cell: Cell { ground.load(cell) == runs.sum(run => weight_on(cell, run)) }
}

spec fn weight_on(cell: Cell, run: Run) -> Int {
  if run.has_crossed(cell) { run.rider.weight } else { 0 }
}

// All these riders have gone down this course, as the player would see it.
pub spec fn is_whole_day(day: Day, riders: [Rider], hill: Hill, course: Course) -> Bool {
  day.riders == riders
    and day.runs.size == riders.size
    and identical(day.track, survey(hill, course))
}

// Sends the whole queue down, starting on loose cinders.
pub fn send_down(riders: [Rider], track: Track) -> Day {
  claim result.riders == riders and result.runs.size == riders.size
  claim identical(result.track, track)
  claim terminates

  var day = Day { track, riders, runs: [], ground: Ground() }
  for _ in riders { day.send_next() }
  day
}

fn Day.send_next(edit self) {
  require @runs.size < @riders.size

  run = ride(@riders[@runs.size], @track, @ground)
  @ground.pack(run.crossed(), run.rider.weight)
  @runs.push(run)
}

// The ground as these runs left it.
pub fn packed_by(runs: [Run]) -> Ground {
  claim is_left_by(result, runs)

  var ground = Ground()
  for run in runs { ground.pack(run.crossed(), run.rider.weight) }
  ground
}

// Ground is faster than it was at dawn if a sled has crossed it, and not otherwise.
pub proof fn only_crossed_ground_is_faster(day: Day, cell: Cell) {
  claim (day.ground.friction(cell) < ground.loose_friction)
    == any run in day.runs { run.has_crossed(cell) }
}

// Any ground that bears the earlier sleds' weight will do, whatever order its cells are kept in.
proof fn rides_on_what_was_left(day: Day, position: Size, ground: Ground) {
  require position < day.runs.size, is_left_by(ground, day.runs[..position])
  claim day.runs[position].is_ride_on(day.track, ground)

  (run, earlier) = (day.runs[position], day.runs[..position])
  prove every left: Ground {
    if is_left_by(left, earlier) and run.is_ride_on(day.track, left) {
      run.is_ride_on(day.track, ground)
    }
  } by {
    feels_only_its_own_line(run, day.track, left, ground)
  }
}

// Each of a day's runs is just what `ride` gives, on the ground that the earlier runs packed.
pub proof fn each_run_is_a_ride(day: Day, position: Size) {
  require position < day.runs.size
  claim identical(
    day.runs[position],
    ride(day.riders[position], day.track, packed_by(day.runs[..position])),
  )

  left = packed_by(day.runs[..position])
  rides_on_what_was_left(day, position, left)
  rides_agree(day.runs[position], ride(day.riders[position], day.track, left), day.track, left)
}

// Nobody's run depends on who comes after them, or on anything but the track and the queue so far.
pub proof fn later_riders_change_nothing(one: Day, other: Day, count: Size) {
  require identical(one.track, other.track), count <= one.runs.size, count <= other.runs.size
  require one.riders[..count] == other.riders[..count]
  claim identical(one.runs[..count], other.runs[..count])

  if count > 0 {
    last = count - 1
    later_riders_change_nothing(one, other, last)
    prove every left: Ground {
      if is_left_by(left, one.runs[..last]) { identical(one.runs[last], other.runs[last]) }
    } by {
      rides_on_what_was_left(other, last, left)
      rides_agree(one.runs[last], other.runs[last], one.track, left)
    }
  }
}
