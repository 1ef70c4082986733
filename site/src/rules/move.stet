// Finds the move of a bend that gets a rider closest to the finish, by running the day again with
// each.
import ./cure { Mishap }
import ./nudge { Nudge }
import ./run { Run }
import ./track { Track }

pub type Gain = finishes | closer(meters: Int)

// A nudge that gets the rider closer, and by how much.
pub data Move { index: Size, nudge: Nudge, gain: Gain }

// How far from the end of its track a run ended, rounded up. A track is a whole number of meters.
pub fn meters_short(run: Run, track: Track) -> Int {
  track.stations.size - 1 - track.meter_at(run.last().along)
}

fn Gain.beats(self, other: Gain) -> Bool {
  match (self, other) {
    (_, :finishes) => false
    (:finishes, _) => true
    (:closer(meters), :closer(others)) => meters > others
  }
}

// Returns none if the move can't be made, or gets the rider no closer. It's none too if it harms
// someone who comes before them, since the next day's advice might be to move the bend back.
pub fn gain_from(mishap: Mishap, index: Size, nudge: Nudge) -> Gain? {
  require index < mishap.bends.size

  day = mishap.trial_on(try nudge.applied_to(mishap.bends, index))
  if not mishap.is_harmless_on(day) { return none }
  retry = day.runs[mishap.position]
  if retry.outcome == :finished { return :finishes }
  meters = meters_short(mishap.run, mishap.track) - meters_short(retry, day.track)
  if meters > 0 { :closer(meters) } else { none }
}

// Tries the mishap's bend and the one above. A tie goes to the upper, and then the earlier nudge.
pub fn best_move(mishap: Mishap) -> Move? {
  var best: Move? = none
  for index in max(mishap.index - 1, 0)..=mishap.index {
    for nudge in Nudge.all {
      if not nudge.is_a_move() { continue }
      gain = gain_from(mishap, index, nudge) else continue
      if best is some(move) and not gain.beats(move.gain) { continue }
      best = Move { index, nudge, gain }
    }
  }

  best
}
