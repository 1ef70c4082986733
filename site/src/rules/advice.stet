// What to tell the player about a day that's over.
import ./day { Day }
import ./goals { Goal }
import ./report { kilometers_an_hour, trouble_spot }
import ./run { Run }
import ./track { Track }

// Beyond this many degrees, more tilt would only trade one spill for another.
const steep_tilt = 34.0

// `needs_moving` says that the fault is in where the bend is, and not in its width or tilt.
pub data Advice { text: Text, bend: Size? = none, needs_moving: Bool = false }

// Explains the first run that spoiled a goal, taking the goals in order of importance.
// It's none after a perfect day.
pub fn advise(day: Day, thrill_wanted: Int) -> Advice? {
  for goal in Goal.all {
    run = day.runs.first_where(run => goal.is_spoiled_by(run, thrill_wanted)) else continue
    if run.outcome == :finished { return Advice { text: too_tame(run, thrill_wanted) } }
    bend = trouble_spot(run, day.track)
    needs_moving = run.outcome is :stalled | :spilled(:hit_boulder) | :spilled(:hit_lava)
    return Advice { text: mishap(run, day.track, bend), bend, needs_moving }
  }

  none
}

fn too_tame(run: Run, thrill_wanted: Int) -> Text {
  "{run.rider.name} wanted {thrill_wanted - run.thrill} more thrill. "
    + "It comes from fast, hard cornering, and more so on a narrow bend."
}

fn mishap(run: Run, track: Track, bend: Size?) -> Text {
  name = run.rider.name
  place = if bend is some(index) { "bend {index + 1}" } else { "the straight" }
  match run.outcome {
    :spilled(:flew_off) => {
      speed = kilometers_an_hour(run.last().speed)
      "{name} flew off {place} at {speed} km/h. {cure_for_flying(track, bend)}"
    }
    :spilled(:slid_in) => "{name} was too slow for the bank at {place}, and slid off the inside. Tilt it less, or widen it."
    :spilled(:hit_boulder) => "{name} hit a boulder near {place}. Steer the course round it."
    :spilled(:hit_lava) => "{name} bailed out at the lava near {place}. Steer the course round it."
    else => "{name} ran out of speed near {place}. Point that stretch more steeply downhill."
  }
}

fn cure_for_flying(track: Track, bend: Size?) -> Str {
  apex = track.meter_of_bend(bend else return "Add a bend to slow things down.")
  if track.curves[apex].is_in_steam { return "Steam hides it, so move it or make it gentler." }
  is_steep = track.stations[apex].tilt.abs().to_degrees() > steep_tilt
  if is_steep { "Widen it, or make it gentler." } else { "Tilt it more, or widen it." }
}
