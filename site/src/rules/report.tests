import ./course { laid_out }
import ./fixtures { pip }
import ./hill { little_ember }
import ./point { Point }
import ./rider { queue }
import ./run { Outcome }
import ./sled { Sled }
import ./track { survey }

fn two_bends() -> Track {
  survey(little_ember, laid_out([(20, 60, 8, 20), (-20, 110, 8, 20)]))
}

// A run that spends two seconds at the first bend, and then this many ticks at the second.
fn ending(outcome: Outcome, ticks: Size) -> Run {
  places = [0, 1].map(bend => Sled { along: F64(two_bends().meter_of_bend(bend)), place: Point {} })
  trail = List.filled(81, places[0]) + List.filled(ticks, places[1])
  Run { rider: queue[pip], outcome, trail, thrill: 0 }
}

test "flying off is blamed on the bend that the rider was in three quarters of a second before" {
  expect result_of(ending(:spilled(:flew_off), 30), two_bends()) == "Spilled after bend 1"
  expect result_of(ending(:spilled(:flew_off), 31), two_bends()) == "Spilled at bend 2"
}

test "any other mishap is blamed on the bend where it happened" {
  spill = each(run.Spill.slid_in, :hit_boulder, :hit_lava)
  expect result_of(ending(:spilled(spill), 1), two_bends()) == "Spilled at bend 2"
  expect result_of(ending(:stalled, 1), two_bends()) == "Stalled at bend 2"
}

test "any mishap is at its bend up to 20 m either way, and no further" {
  (outcome, verb) = each(
    (Outcome.stalled, "Stalled"),
    (:spilled(:flew_off), "Spilled"),
    (:spilled(:slid_in), "Spilled"),
    (:spilled(:hit_boulder), "Spilled"),
    (:spilled(:hit_lava), "Spilled"),
  )

  (past, word) = each((-20.01, "before"), (-20.0, "at"), (20.0, "at"), (20.01, "after"))
  (track, bend) = (two_bends(), each(0, 1))
  last = Sled { along: F64(track.meter_of_bend(bend)) + past, place: Point {} }
  ended = Run { rider: queue[pip], outcome, trail: [last], thrill: 0 }
  expect result_of(ended, track) == "{verb} {word} bend {bend + 1}"
}

test "a finish gives its time, and a course with no bends has none to blame" {
  expect result_of(ending(:finished, 20), two_bends()) == "Finished in 2.5 s"
  expect result_of(ending(:stalled, 1), survey(little_ember, laid_out([]))) == "Stalled"
}
