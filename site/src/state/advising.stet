// The advice on the latest day. A fall's is worked out in a worker, starting as the hill opens.
import worker
import ../rules/advice { Advice, Finding, advise_on, examine }
import ../rules/cure { Fall }
import ../rules/trials
import ./replay

live finding: Finding? = replay.recording.map(shown => {
  examine(shown.day, shown.course, shown.volcano.thrill_wanted)
})

// The advice is kept with its fall, so that it's never shown for another day's.
var worked_out: (Fall, Advice)? = none

// It's none after a perfect day.
pub live current: Advice? = match @finding {
  some(:plain(plain)) => plain
  some(:fall(fall)) if @worked_out is some((tried, found)) and tried == fall => found
  some(:fall(_)) => Advice { text: "Working out what would help…" }
  some(:perfect) | none => none
}

task try_the_sliders {
  restart on @finding

  some(:fall(fall)) = @finding else return

  // If no worker can be loaded, the page has to pause and do the work itself.
  found = await worker.run(() => trials.advise_on(fall)) else advise_on(fall)
  @worked_out = (fall, found)
}
