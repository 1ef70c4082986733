// Puts a run into words.
import ./run { Run }
import ./sled { ticks_per_second }
import ./track { Track }

pub fn kilometers_an_hour(speed: F64) -> Int { (speed * 3.6).round().to_int_clamped() }

// The index of the bend where a run went wrong. A skid takes a while to reach the edge, so the
// bend that threw a rider is the one that they were in a moment earlier.
pub fn trouble_spot(run: Run, track: Track) -> Size? {
  lead = if run.outcome == :spilled(:flew_off) { ticks_per_second * 3 / 4 } else { 0 }
  track.bend_at(run.trail[max(run.trail.size - 1 - lead, 0)].along)
}

pub fn result_of(run: Run, track: Track) -> Text {
  place = if trouble_spot(run, track) is some(bend) { " at bend {bend + 1}" } else { "" }
  match run.outcome {
    :finished => "Finished in {run.seconds().to_fixed(1)} s"
    :stalled => "Stalled{place}"
    :spilled(_) => "Spilled{place}"
  }
}
