// Puts a run into words.
import ./run { Run }
import ./sled { ticks_per_second }
import ./track { Track }

// A mishap is at its bend if it's within this many meters of the bend's number, along the track.
const bend_reach = 20.0

pub fn kilometers_an_hour(speed: F64) -> Int { (speed * 3.6).round().to_int_clamped() }

// The index of the bend where a run went wrong. A skid takes a while to reach the edge, so the
// bend that threw a rider is the one that they were in a moment earlier.
pub fn trouble_spot(run: Run, track: Track) -> Size? {
  lead = if run.outcome == :spilled(:flew_off) { ticks_per_second * 3 / 4 } else { 0 }
  track.bend_at(run.trail[max(run.trail.size - 1 - lead, 0)].along)
}

// Where a run ended, as in "after bend 1". Close to the bend it opens with `nearby`, which has to
// bring its own space, as "at " does.
pub fn place_of(run: Run, track: Track, bend: Size, nearby: Str) -> Text {
  past = run.last().along - F64(track.meter_of_bend(bend))
  side = if past < -bend_reach { "before " } else if past > bend_reach { "after " } else { nearby }
  "{side}bend {bend + 1}"
}

pub fn result_of(run: Run, track: Track) -> Text {
  place = trouble_spot(run, track).map(bend => " " + place_of(run, track, bend, "at ")) else ""
  match run.outcome {
    :finished => "Finished in {run.seconds().to_fixed(1)} s"
    :stalled => "Stalled{place}"
    :spilled(_) => "Spilled{place}"
  }
}
