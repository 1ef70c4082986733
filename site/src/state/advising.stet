// The advice on the latest day. Its trials are run in a worker, starting as the hill opens.
import worker
import ../rules/advice {
  Advice, advise_on_fall, advise_on_stall, advise_on_thrill, advise_without_trials,
}
import ../rules/advice_wasm
import ../rules/finding { Finding, examine }
import ./replay

live latest_finding: Finding? = replay.recording.map(shown => {
  examine(shown.day, shown.course, shown.volcano.thrill_wanted)
})

// The advice is kept with its finding, so that it's never shown for another day's.
var worked_out: (Finding, Advice)? = none

// It's none after a perfect day.
pub live current: Advice? = match @latest_finding {
  some(:plain(run, track)) => advise_without_trials(run, track)
  some(:perfect) | none => none
  some(asked) if @worked_out is some((tried, found)) and tried == asked => found
  some(_) => Advice { text: "Working out what would help…" }
}

task run_trials {
  restart on @latest_finding

  asked = @latest_finding else return

  // If no worker can be loaded, the page has to pause and do the work itself.
  found = match asked {
    :fall(fall) =>
      await worker.run(() => advice_wasm.advise_on_fall(fall)) else advise_on_fall(fall)
    :stall(stall) =>
      await worker.run(() => advice_wasm.advise_on_stall(stall)) else advise_on_stall(stall)
    :shortfall(shortfall) => await worker.run(() => advice_wasm.advise_on_thrill(shortfall))
      else advise_on_thrill(shortfall)
    :plain(_, _) | :perfect => return
  }

  @worked_out = (asked, found)
}
