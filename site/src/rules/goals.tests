import ./fixtures { bruno, mo, pip }
import ./point { Point }
import ./rider { queue }
import ./run { Outcome }
import ./sled { Sled }

fn run_of(rider: Rider, outcome: Outcome, thrill: Int) -> Run {
  Run { rider, outcome, thrill, trail: [Sled { place: Point {} }] }
}

fn verdicts(ended: [Run]) -> List<Verdict> { Goal.all.map(goal => goal.judge(queue, ended, 70)) }

fn perfect_day() -> List<Run> { queue.map(rider => run_of(rider, :finished, 70)) }

test "a goal stays open until the last rider that it concerns is down" {
  expect verdicts([]) == [:open, :open, :open]
  expect verdicts(perfect_day()[..mo]) == [:open, :open, :open]
  expect verdicts(perfect_day()[..bruno]) == [:met, :open, :open]
  expect verdicts(perfect_day()) == [:met, :met, :met]
}

test "a goal is missed as soon as a run spoils it" {
  expect verdicts([run_of(queue[pip], :stalled, 0)]) == [:missed, :open, :missed]
  expect verdicts([run_of(queue[1], :stalled, 0)]) == [:open, :open, :missed]
}

test "a thrill counts only if it's enough, and the daredevil finishes" {
  expect verdicts([run_of(queue[bruno], :finished, 69)]) == [:open, :missed, :open]
  expect verdicts([run_of(queue[bruno], :spilled(:flew_off), 500)]) == [:open, :missed, :missed]
}

test "a day has a star for each goal that it met" (mishaps: List<(u8, Outcome, u8)>) {
  var runs = perfect_day()
  for (who, outcome, thrill) in mishaps {
    runs[who % 10] = run_of(queue[who % 10], outcome, thrill)
  }

  expect stars(runs, 70) == verdicts(runs).count(verdict => verdict == :met)
}
