import ./course { Course, Tilt, laid_out }
import ./day { send_down }
import ./link { code_for, read_code }
import ./rider { queue }
import ./track { survey }
import ./volcano { Volcano }

fn advice_for(volcano: Volcano, course: Course) -> Advice? {
  advise(send_down(queue, survey(volcano.hill(), course)), volcano.thrill_wanted)
}

fn says(volcano: Volcano, course: Course, words: Str) -> Bool {
  advice_for(volcano, course) is some(advice) and advice.text.contains(words)
}

fn slalom(tilt: Tilt) -> Course {
  laid_out([(11, 44, 8, tilt), (-14, 72, 8, tilt), (16, 102, 8, tilt), (-11, 130, 8, tilt)])
}

test "the daredevil's spill comes before the earlier ones of other riders" {
  expect says(:ember, Volcano.ember.first_course(), "Bruno flew off bend 2")
  expect advice_for(:ember, Volcano.ember.first_course())?.bend == 1
}

test "a beginner's trouble comes before the daredevil's" {
  expect says(:step, Volcano.step.first_course(), "Pip ran out of speed near bend 2")
}

test "the advice on tilt leads from either side to a perfect day" {
  expect says(:ember, slalom(20), "Tilt it more")
  expect says(:ember, slalom(40), "Tilt it less")
  expect advice_for(:ember, slalom(30)) is none
}

test "a straight course is dull, or runs into something" {
  expect says(:ember, laid_out([]), "Bruno wanted 70 more thrill")
  expect says(:step, laid_out([]), "Pip hit a boulder near the straight")
  expect says(:smoky, laid_out([]), "Pip bailed out at the lava")
}

test "a bend in steam is blamed on the steam" {
  expect words_for("smoky_24.60.5.0_-14.92.8.20_20.128.8.15")
    == "Pip flew off bend 1 at 25 km/h. Steam hides it, so move it or make it gentler."
}

fn words_for(code: Str) -> Text {
  (volcano, course) = read_code(code) else panic("the link is damaged")
  advice_for(volcano, course)?.text else "nothing"
}

// The words that follow the sentence about what happened, which has to name this rider and bend.
fn suggestion(code: Str, name: Str, bend: Int) -> Text {
  words = words_for(code)
  (happened, suggested) = words.cut_text(". ")
  expect happened.starts_with("{name} ") and happened.contains("bend {bend}")
  suggested else ""
}

test "a bank that's too steep for the rider is to be tilted less" {
  expect suggestion("ember_-9.65.5.14_8.105.8.32", "Mo", 2) == "Tilt it less."
  expect suggestion("step_15.66.12.19_-10.111.6.24", "Mo", 2) == "Tilt it less."
  expect suggestion(code_for(:ember, slalom(40)), "Pip", 4) == "Tilt it less."
}

test "widening is mentioned only where it's a cure" {
  ember = code_for(:ember, Volcano.ember.first_course())
  expect suggestion(ember, "Bruno", 2) == "Tilt it more."

  // Only 14 m will do here.
  smoky = code_for(:smoky, Volcano.smoky.first_course())
  expect suggestion(smoky, "Bruno", 2) == "Tilt it more, or widen it."
}

test "tilting isn't mentioned where no tilt is a cure" {
  expect suggestion("step_22.58.5.31_-12.108.5.26", "Pip", 2) == "Widen it."
}

test "a bend that neither slider can cure is to be moved" {
  code = "ember_-12.38.10.14_7.60.7.17_-8.81.5.13_17.104.11.22_-14.132.6.23"
  expect suggestion(code, "Bruno", 2) == "Move the bend."
}
