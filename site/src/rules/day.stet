// A day on the hill: the queue goes down one at a time, each on the ground that the others left.
import ./ground { Cell, Ground }
import ./rider { Rider }
import ./run { Run, ride }
import ./track { Track }

pub type Day {
  pub readonly track: Track,
  pub readonly riders: List<Rider>,
  pub readonly runs: List<Run>,
  pub readonly ground: Ground,
}
  // Each rider who has gone has exactly one run, and the runs are in starting order.
  claim @runs.size <= @riders.size
  claim every i in 0..@runs.size { @runs[i].rider == @riders[i] }
  // A cell bears the weight of just those sleds that crossed it.
  claim every cell: Cell { @ground.load(cell) == @runs.sum(run => weight_on(cell, run)) }

spec fn weight_on(cell: Cell, run: Run) -> Int {
  if run.has_crossed(cell) { run.rider.weight } else { 0 }
}

// Sends the whole queue down, starting on loose cinders.
pub fn send_down(riders: [Rider], track: Track) -> Day {
  claim result.riders == riders and result.runs.size == riders.size

  var day = Day { track, riders, runs: [], ground: Ground() }
  for _ in riders { day.send_next() }
  day
}

fn Day.send_next(edit self) {
  require @runs.size < @riders.size

  run = ride(@riders[@runs.size], @track, @ground)
  @ground.pack(run.crossed(), run.rider.weight)
  @runs.push(run)
}

// The ground as these runs left it.
pub fn packed_by(runs: [Run]) -> Ground {
  claim every cell: Cell { result.load(cell) == runs.sum(run => weight_on(cell, run)) }

  var ground = Ground()
  for run in runs { ground.pack(run.crossed(), run.rider.weight) }
  ground
}

// Ground is faster than it was at dawn if a sled has crossed it, and not otherwise.
pub proof fn only_crossed_ground_is_faster(day: Day, cell: Cell) {
  claim (day.ground.friction(cell) < ground.loose_friction)
    == any run in day.runs { run.has_crossed(cell) }
}
