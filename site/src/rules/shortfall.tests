import random
import ./finding { examine }
import ./fixtures {
  advice_for, bruno, course_at, day_at, day_on, mo, position_of, solution, taken, words_for,
}
import ./link { code_for, read_code }
import ./volcano { Volcano }

fn shortfall_at(code: Str) -> Shortfall? {
  (volcano, course) = try read_code(code)
  :shortfall(found) =
    examine(day_on(volcano, course), course, volcano.thrill_wanted) else return none
  found
}

fn thrill_with(code: Str, bend: Int, nudge: Nudge) -> Int? {
  thrill_after(shortfall_at(code) else panic("Bruno isn't short of thrill"), bend - 1, nudge)
}

test "of nudges that give as much, the advice takes the upper bend's" {
  code = "ember_11.44.8.24_-15.72.8.29_19.102.7.19_-12.130.7.12"
  expect words_for(code) == "Bruno wanted 3 more thrill. Narrow bend 1 by 1 m, and he gets 68."
  expect thrill_with(code, 3, :right) == 68 and thrill_with(code, 4, :tilt_more) == 68
}

test "the advice may be to tilt a bend, or to move it" {
  expect words_for("ember_11.44.7.24_-15.72.8.29_19.102.7.19_-12.130.7.12")
    == "Bruno wanted 2 more thrill. Tilt bend 4 by 3° more, and he gets 70."
  expect words_for("ember_-7.58.12.17_10.115.11.31")
    == "Bruno wanted 40 more thrill. Move bend 2 right by 2 m, and he gets 36."
}

test "a nudge that would give Bruno more is passed over, if Kofi then wouldn't finish" {
  code = "ember_-13.63.5.14_18.105.10.23"
  expect words_for(code) == "Bruno wanted 15 more thrill. Move bend 2 down by 2 m, and he gets 57."
  tilted = day_at("ember_-13.63.5.14_18.105.10.26").runs
  expect tilted[bruno].thrill == 59 and tilted[position_of("Kofi")].outcome != :finished
  expect thrill_with(code, 2, :tilt_more) is none
}

test "a nudge that spills Mo is no help, and nor is one that leaves the thrill as it was" {
  expect words_for("step_21.69.8.23_-20.114.5.24")
    == "Bruno wanted 29 more thrill. No small change adds any safely. Try another line."
  tilted = day_at("step_21.69.8.26_-20.114.5.24").runs
  expect tilted[bruno].thrill == 80 and tilted[mo].outcome is :spilled(_)
  expect day_at("step_21.69.9.23_-20.114.5.24").runs[bruno].thrill == 71
}

expect words_for("ember")
  == "Bruno wanted 70 more thrill. No small change adds any safely. Try another line."

// Draws courses until Bruno is short of thrill on one. They're gentler than a volcano's solution,
// and some have a slider near its end, or a bend close to another.
fn drawn_shortfall(seed: u64) -> Text {
  var dice = random.new(seed)
  volcano = Volcano.all[dice.below(3)]
  loop {
    var code = "{volcano.name}"
    for bend in solution(volcano).bends {
      (x, y) = (bend.x - 4 + dice.below(9), bend.y - 3 + dice.below(7))
      (width, tilt) = (4 + dice.below(11), bend.tilt - 12 + dice.below(16))
      code.add("_{x}.{y}.{width}.{tilt}")
      if dice.below(6) == 0 { code.add("_{x}.{y + 8 + dice.below(3)}.{width}.{tilt}") }
    }

    if shortfall_at(code) is not none { return code }
  }
}

// Does what a player would: types each nudged course into a link, and sends everyone down. It gives
// the words for the best, and its code.
fn plain_tip(code: Str) -> (Text, Text)? {
  (_, course) = try read_code(code)
  before = day_at(code).runs
  var most = before[bruno].thrill, best: (Text, Text)? = none
  for index, Bend { x, y, width, tilt } in course.bends {
    bend = "bend {index + 1}"
    for (words, spelled) in [
      ("Narrow {bend} by 1 m", "{x}.{y}.{width - 1}.{tilt}"),
      ("Widen {bend} by 1 m", "{x}.{y}.{width + 1}.{tilt}"),
      ("Tilt {bend} by 3° less", "{x}.{y}.{width}.{tilt - 3}"),
      ("Tilt {bend} by 3° more", "{x}.{y}.{width}.{tilt + 3}"),
      ("Move {bend} left by 2 m", "{x - 2}.{y}.{width}.{tilt}"),
      ("Move {bend} right by 2 m", "{x + 2}.{y}.{width}.{tilt}"),
      ("Move {bend} up by 2 m", "{x}.{y - 2}.{width}.{tilt}"),
      ("Move {bend} down by 2 m", "{x}.{y + 2}.{width}.{tilt}"),
    ] {
      var parts: List<Text> = code.split('_').list().map(part => "{part}")
      parts[index + 1] = spelled
      if read_code(parts.join("_")) is none { continue }
      after = day_at(parts.join("_")).runs
      lost = List
        .filled_by(10, i => i)
        .count(i => before[i].outcome == :finished and after[i].outcome != :finished)
      if lost == 0 and after[bruno].thrill > most {
        most = after[bruno].thrill
        best = ("{words}, and he gets {most}.", parts.join("_"))
      }
    }
  }

  best
}

test "the advice on thrill agrees with trying every nudge" (seed: u64) {
  set_time_limit(120s)
  code = drawn_shortfall(seed)
  (volcano, course) = course_at(code)
  advice = advice_for(volcano, course) else panic("there's no advice")
  wish = "Bruno wanted {volcano.thrill_wanted - day_at(code).runs[bruno].thrill} more thrill."
  tip = plain_tip(code)
  words = tip?.0 else "No small change adds any safely. Try another line."
  expect advice.text == "{wish} {words}"
  expect taken(advice, course).map(nudged => code_for(volcano, nudged)) == tip?.1
}
