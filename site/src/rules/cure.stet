// Finds what would cure a spill, by running the day again with one of the bend's sliders changed.
import ./course { Bend, Course, Tilt, Width, least_tilt, most_tilt, widest }
import ./day { send_down }
import ./report { trouble_spot }
import ./rider { Rider }
import ./run { Run }
import ./track { Track, survey }

// A run that went off an edge at `bends[index]`. `earlier` has the riders who packed the ground for
// it, and those who came later make no difference. The bends are a course's, since a Course itself
// can't be passed to Wasm.
pub data Fall { run: Run, earlier: List<Rider>, track: Track, bends: List<Bend>, index: Size }
  where index < bends.size

pub fn Fall.bend(self) -> Bend { @bends[@index] }

// Whether, with the bend shaped like this, the rider gets further and doesn't spill there.
pub fn Fall.is_cured_by(self, width: Width, tilt: Tilt) -> Bool {
  var changed = Course.of(@bends) else panic("the bends are too close together")
  changed.shape(@index, width, tilt)
  day = send_down(@earlier + [@run.rider], survey(@track.hill, changed))
  retry = day.runs[@earlier.size]
  if retry.outcome is :spilled(_) and trouble_spot(retry, day.track) == @index { return false }

  // The sliders don't move the course's middle line, so distances along it can be compared.
  retry.outcome == :finished or retry.last().along > @run.last().along
}

pub type Tilting = less | more | neither

// The way to the cure that's nearest to the present tilt. On a tie, it's less.
pub fn Fall.tilting_that_cures(self) -> Tilting {
  Bend { width, tilt, .. } = @bend()
  for gap in 1..=most_tilt - least_tilt {
    if Tilt.of(tilt - gap) is some(less) and @is_cured_by(width, less) { return :less }
    if Tilt.of(tilt + gap) is some(more) and @is_cured_by(width, more) { return :more }
  }

  :neither
}

pub fn Fall.is_cured_by_widening(self) -> Bool {
  Bend { width, tilt, .. } = @bend()
  for wider in width + 1..=widest {
    if @is_cured_by(wider, tilt) { return true }
  }

  false
}
