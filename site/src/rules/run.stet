// One rider's trip from the gate to wherever it ends.
import ./ground { Cell, Ground }
import ./rider { Rider }
import ./sled { Sled, at_gate, cell_at, feels_only_its_own_cell, ticks_per_second, wants_to_brake }
import ./track { Station, Track, longest_track }

part proofs/run

// A sled that's slower than this, in meters a second, has stalled.
const stall_speed = 0.6

const half_a_sled = 0.5

// Cornering is a thrill only beyond this multiple of gravity.
const dull_cornering = 0.5

pub type Spill = flew_off | slid_in | hit_boulder | hit_lava
pub type Outcome = finished | stalled | spilled(Spill)

// `trail` has the sled at each tick.
pub data Run { rider: Rider, outcome: Outcome, trail: List<Sled>, thrill: Int } where trail.size > 0

pub fn ride(rider: Rider, track: Track, ground: Ground) -> Run {
  claim result.rider == rider and result.is_ride_on(track, ground)

  // The run ends at the first moment that it has an outcome, and that's the one that it's given.
  claim outcome_of(result.trail[result.trail.size - 1], track) == result.outcome
  claim every i in 0..result.trail.size - 1 { outcome_of(result.trail[i], track) is none }

  // After pushing off, the rider brakes exactly when the braking rule says to.
  claim every i in 1..result.trail.size {
    moment = result.trail[i]
    moment.is_braking == wants_to_brake(rider, track, moment.along, moment.speed)
  }

  // Every run ends, since a sled that hasn't stalled gains a meter in 70 ticks at most.
  claim terminates
  claim never panics
  claim result.trail.size <= 70 * track.stations.size

  var trail: List<Sled> = [at_gate(track, rider)]
  loop {
    decreases 70 * track.stations.size - trail.size

    // So the finish is reached before that count runs out.
    invariant is_making_headway(trail[trail.size - 1], trail.size - 1)

    now = trail[trail.size - 1]
    if outcome_of(now, track) is some(outcome) {
      return Run { rider, outcome, thrill: thrill_of(trail, track), trail }
    }

    proof keeps_making_headway(now, trail.size - 1, rider, track, ground)
    trail.push(now.next(rider, track, ground))
  }
}

// The run starts at the gate, each tick follows from the last on this track and this ground, and it
// stops at its first outcome. That leaves only one run for each rider, as `rides_agree` shows.
pub spec fn Run.is_ride_on(self, track: Track, ground: Ground) -> Bool {
  identical(@trail[0], at_gate(track, @rider))
    and (every i in 1..@trail.size {
      identical(@trail[i], @trail[i - 1].next(@rider, track, ground))
        and outcome_of(@trail[i - 1], track) is none
    })
    and outcome_of(@last(), track) == @outcome
    and @thrill == thrill_of(@trail, track)
}

// Returns none while the sled is still under way.
fn outcome_of(sled: Sled, track: Track) -> Outcome? {
  // A rider has spilled just when they've hit something or gone over an edge, even at the bottom.
  spec is_on_course = not has_hit_something(sled, track) and is_between_edges(sled, track)
  claim (result is some(:spilled(_))) == not is_on_course

  // Anyone else has finished at the bottom, or has stalled if they're too slow above it.
  spec is_at_bottom = sled.along >= F64(track.stations.size - 1)
  claim (result == some(Outcome.finished)) == (is_on_course and is_at_bottom)
  claim (result == some(Outcome.stalled))
    == (is_on_course and not is_at_bottom and not (sled.speed >= 0.6))

  // A spill is blamed only on what's there.
  claim match result {
    some(:spilled(:hit_boulder)) => track.hill.has(:boulder, sled.place)
    some(:spilled(:hit_lava)) => track.hill.has(:lava, sled.place)
    some(:spilled(:flew_off)) =>
      not has_hit_something(sled, track) and not is_down_the_bank(sled, track)
    some(:spilled(:slid_in)) => not has_hit_something(sled, track) and is_down_the_bank(sled, track)
    else => true
  }

  if spill_of(sled, track) is some(spill) { return :spilled(spill) }
  if sled.along >= track.length() { return :finished }
  if sled.speed >= stall_speed { none } else { :stalled }
}

spec fn has_hit_something(sled: Sled, track: Track) -> Bool {
  track.hill.has(:boulder, sled.place) or track.hill.has(:lava, sled.place)
}

// A sled is a meter wide.
spec fn is_between_edges(sled: Sled, track: Track) -> Bool {
  sled.offset.abs() + 0.5 <= track.stations[track.meter_at(sled.along)].half_width
}

// The sled is on the inside of the turn, that's the low side, and it's too slow for the bank.
spec fn is_down_the_bank(sled: Sled, track: Track) -> Bool {
  Station { curvature, tilt, .. } = track.stations[track.meter_at(sled.along)]
  pull = sled.speed * sled.speed * curvature / 10.0
  sled.offset * curvature > 0.0 and sled.offset * tilt > 0.0 and pull.abs() < tilt.tan().abs()
}

fn spill_of(sled: Sled, track: Track) -> Spill? {
  if track.hill.obstacle_at(sled.place) is some(feature) {
    return if feature == :lava { :hit_lava } else { :hit_boulder }
  }

  station = track.stations[track.meter_at(sled.along)]
  if sled.offset.abs() + half_a_sled <= station.half_width { return none }
  is_on_inside = sled.offset * station.tilt > 0.0 and sled.offset * station.curvature > 0.0
  is_overbanked = sled.cornering(station).abs() < station.tilt.tan().abs()
  if is_on_inside and is_overbanked { :slid_in } else { :flew_off }
}

fn thrill_of(trail: [Sled], track: Track) -> Int {
  var total = 0.0
  for sled in trail { total += thrill_at(sled, track) }
  total.round().to_int_clamped()
}

// The thrill of one tick. Hard cornering scores. It scores more the faster it's taken, and where
// the edges are close.
pub fn thrill_at(sled: Sled, track: Track) -> F64 {
  station = track.stations[track.meter_at(sled.along)]
  excess = max(sled.cornering(station).abs() - dull_cornering, 0.0)
  closeness = (4.0 / station.half_width).cbrt()
  excess * closeness * sled.speed * sled.speed / 15.0 / F64(ticks_per_second)
}

// The cells that the sled passed over.
pub fn Run.crossed(self) -> Set<Cell> {
  claim every cell: Cell { result.has(cell) == @has_crossed(cell) }

  Set.of(@trail.map(sled => cell_at(sled.place)))
}

pub spec fn Run.has_crossed(self, cell: Cell) -> Bool {
  any sled in @trail { cell_at(sled.place) == cell }
}

pub fn Run.last(self) -> Sled { @trail[@trail.size - 1] }

pub fn Run.went_off_an_edge(self) -> Bool { @outcome is :spilled(:flew_off) | :spilled(:slid_in) }

pub fn Run.seconds(self) -> F64 { F64(@trail.size - 1) / F64(ticks_per_second) }

pub fn Run.top_speed(self) -> F64 {
  var top = 0.0
  for sled in @trail { top = max(top, sled.speed) }
  top
}

// Packing anywhere but on a run's own line makes no difference to it.
pub proof fn feels_only_its_own_line(run: Run, track: Track, one: Ground, other: Ground) {
  require run.is_ride_on(track, one)
  require every cell: Cell {
    if run.has_crossed(cell) { one.load(cell) == other.load(cell) }
  }

  claim run.is_ride_on(track, other)

  prove every sled in run.trail {
    identical(sled.next(run.rider, track, one), sled.next(run.rider, track, other))
  } by {
    feels_only_its_own_cell(sled, run.rider, track, one, other)
  }
}

// Nothing but the rider, the track and the ground decides a run.
pub proof fn rides_agree(one: Run, other: Run, track: Track, ground: Ground) {
  require one.rider == other.rider, one.is_ride_on(track, ground), other.is_ride_on(track, ground)
  claim identical(one, other)

  prove every i in 0..min(one.trail.size, other.trail.size) {
    identical(one.trail[i], other.trail[i])
  }
}
