import ./fixtures { bruno, day_on, first_day, position_of, solution }
import ./goals { is_won, stars }

test "every volcano can be won with three stars" (volcano: Volcano) {
  expect stars(day_on(volcano, solution(volcano)).runs, volcano.thrill_wanted) == 3
}

test "no volcano is won by its first course, or by a straight one" (volcano: Volcano) {
  expect not is_won(day_on(volcano, volcano.first_course()).runs, volcano.thrill_wanted)
  expect not is_won(day_on(volcano, laid_out([])).runs, volcano.thrill_wanted)
}

test "the very first course is safe all morning, and spills riders in the afternoon" {
  runs = first_day().runs
  expect runs[..5].all(run => run.outcome == :finished)
  expect runs[5..].count(run => run.outcome is :spilled(_)) == 4
}

test "nobody on Old Smoky brakes for the track behind the steam" {
  runs = day_on(:smoky, laid_out([(-15, 70, 6, 19), (9, 107, 9, 29)])).runs
  oskar = position_of("Oskar")
  expect runs[oskar].outcome == :finished and runs[oskar].seconds().to_fixed(1) == "12.1"
  expect runs[bruno].outcome == :finished and runs[bruno].seconds().to_fixed(1) == "9.0"
  expect runs[bruno].thrill == 67
}

test "Old Smoky's first course brings down everyone but Bruno" {
  runs = day_on(:smoky, Volcano.smoky.first_course()).runs
  expect runs[..bruno].all(run => run.outcome == :finished)
    and runs[bruno].outcome == :spilled(:flew_off)
  expect runs[..bruno].map(run => run.seconds().to_fixed(1)).join(" ")
    == "23.1 18.5 19.1 16.1 16.8 15.3 14.6 14.1 22.9"
  expect runs.map(run => run.thrill) == [0, 5, 2, 19, 11, 28, 38, 50, 0, 52]
}
