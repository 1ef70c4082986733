import ./course { Course, Tilt, laid_out }
import ./day { send_down }
import ./rider { queue }
import ./track { survey }
import ./volcano { Volcano }

fn advice_for(volcano: Volcano, course: Course) -> Advice? {
  advise(send_down(queue, survey(volcano.hill(), course)), volcano.thrill_wanted)
}

fn says(volcano: Volcano, course: Course, words: Str) -> Bool {
  advice_for(volcano, course) is some(advice) and advice.text.contains(words)
}

fn slalom(tilt: Tilt) -> Course {
  laid_out([(11, 44, 8, tilt), (-14, 72, 8, tilt), (16, 102, 8, tilt), (-11, 130, 8, tilt)])
}

test "the daredevil's spill comes before the earlier ones of other riders" {
  expect says(:ember, Volcano.ember.first_course(), "Bruno flew off bend 2")
  expect advice_for(:ember, Volcano.ember.first_course())?.bend == 1
}

test "a beginner's trouble comes before the daredevil's" {
  expect says(:step, Volcano.step.first_course(), "Pip ran out of speed near bend 2")
}

test "the advice on tilt leads from either side to a perfect day" {
  expect says(:ember, slalom(20), "Tilt it more")
  expect says(:ember, slalom(40), "Tilt it less")
  expect advice_for(:ember, slalom(30)) is none
}

test "a straight course is dull, or runs into something" {
  expect says(:ember, laid_out([]), "Bruno wanted 70 more thrill")
  expect says(:step, laid_out([]), "Pip hit a boulder near the straight")
  expect says(:smoky, laid_out([]), "Pip bailed out at the lava")
}

test "a bend in steam is blamed on the steam" {
  expect says(
    :smoky,
    laid_out([(24, 60, 5, 0), (-14, 92, 8, 20), (20, 128, 8, 15)]),
    "Steam hides it",
  )
}
