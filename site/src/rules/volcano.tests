import ./day { send_down }
import ./goals { is_won, stars }
import ./rider { queue }
import ./run { Run }
import ./track { survey }

fn runs_on(volcano: Volcano, course: Course) -> List<Run> {
  send_down(queue, survey(volcano.hill(), course)).runs
}

pub fn solution(volcano: Volcano) -> Course {
  match volcano {
    :ember => laid_out([(11, 44, 8, 30), (-14, 72, 8, 30), (16, 102, 8, 30), (-11, 130, 8, 30)])
    :step => laid_out([(-13, 61, 6, 22), (3, 93, 4, 30), (-26, 136, 4, 37)])
    :smoky => laid_out([(21, 43, 5, 26), (-3, 88, 4, 31), (19, 126, 4, 34)])
  }
}

test "every volcano can be won with three stars" (volcano: Volcano) {
  expect stars(runs_on(volcano, solution(volcano)), volcano.thrill_wanted) == 3
}

test "no volcano is won by its first course, or by a straight one" (volcano: Volcano) {
  expect not is_won(runs_on(volcano, volcano.first_course()), volcano.thrill_wanted)
  expect not is_won(runs_on(volcano, laid_out([])), volcano.thrill_wanted)
}

test "the very first course is safe all morning, and spills riders in the afternoon" {
  runs = runs_on(:ember, Volcano.ember.first_course())
  expect runs[..5].all(run => run.outcome == :finished)
  expect runs[5..].count(run => run.outcome is :spilled(_)) == 4
}

test "nobody on Old Smoky brakes for the track behind the steam" {
  runs = runs_on(:smoky, laid_out([(-15, 70, 6, 19), (9, 107, 9, 29)]))
  (oskar, bruno) = (runs[2], runs[9])
  expect oskar.outcome == :finished and oskar.seconds().to_fixed(1) == "12.1"
  expect bruno.outcome == :finished and bruno.seconds().to_fixed(1) == "9.0" and bruno.thrill == 67
}

test "Old Smoky's first course brings down everyone but Bruno" {
  runs = runs_on(:smoky, Volcano.smoky.first_course())
  expect runs[..9].all(run => run.outcome == :finished) and runs[9].outcome == :spilled(:flew_off)
  expect runs[..9].map(run => run.seconds().to_fixed(1)).join(" ")
    == "23.1 18.5 19.1 16.1 16.8 15.3 14.6 14.1 22.9"
  expect runs.map(run => run.thrill) == [0, 5, 2, 19, 11, 28, 38, 50, 0, 52]
}
