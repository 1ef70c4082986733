import random
import ./advice { Advice }
import ./course { Bend }
import ./fixtures {
  Layout, advice_for, course_at, day_on, drawn_course, order_of_advice, position_of, taken,
}
import ./goals { is_won }
import ./link { code_for, read_code }
import ./point { point }
import ./report { trouble_spot }
import ./rider { queue }
import ./sled { Sled }

fn mishap_at(code: Str, name: Str) -> Mishap {
  (volcano, course) = course_at(code)
  day = day_on(volcano, course)
  position = position_of(name)
  (run, track) = (day.runs[position], day.track)
  index = trouble_spot(run, track) else panic("there are no bends")
  thrill_wanted = volcano.thrill_wanted
  Mishap { run, riders: queue, position, thrill_wanted, track, bends: course.bends, index }
}

// How many meters short the rider ends, or none if they finish.
fn short_at(code: Str, name: Str) -> Int? {
  Mishap { run, track, .. } = mishap_at(code, name)
  if run.outcome == :finished { none } else { meters_short(run, track) }
}

test "the meters short are rounded up, and a spill on or past the line has none" {
  Mishap { run, track, .. } = mishap_at("ember_60.100.14.0", "Pip")
  expect (track.length() - run.last().along).to_fixed(2) == "49.08"
  expect meters_short(run, track) == 50

  for (left, short) in [(49.0, 49), (0.01, 1), (0.0, 0), (-0.4, 0)] {
    last = Sled { along: track.length() - left, place: point(0, 0) }
    expect meters_short(Run { ..run, trail: [last] }, track) == short
  }
}

test "of moves that finish, the upper bend's wins, and left comes before up" {
  stall = mishap_at("step_19.52.9.25_-17.86.8.15_26.124.8.15", "Pip")
  expect best_move(stall) == Move { index: 0, nudge: :left, gain: :finishes }
  expect gain_from(stall, 0, :up) == Gain.finishes and gain_from(stall, 1, :right) == Gain.finishes
}

test "a move gets a rider closer even if they then spill" {
  code = "ember_20.55.6.30_-21.82.9.28_6.116.10.34"
  expect short_at(code, "Pip") == 104
  expect best_move(mishap_at(code, "Pip")) == Move { index: 0, nudge: :left, gain: :closer(65) }
  moved = "ember_18.55.6.30_-21.82.9.28_6.116.10.34"
  expect short_at(moved, "Pip") == 39 and mishap_at(moved, "Pip").run.outcome is :spilled(_)
}

test "the bend below isn't tried, though it would gain more" {
  code = "ember_20.49.7.29_-20.91.9.28_24.115.8.17"
  stall = mishap_at(code, "Pip")
  expect short_at(code, "Pip") == 78 and gain_from(stall, 2, :left) == Gain.closer(4)
  expect best_move(stall) == Move { index: 1, nudge: :right, gain: :closer(3) }
}

test "the first bend has none above it, and isn't moved off the slope" {
  stall = mishap_at("ember_60.100.14.0", "Pip")
  expect best_move(stall) == Move { index: 0, nudge: :left, gain: :closer(3) }
  expect gain_from(stall, 0, :right) is none
}

test "there may be no move that gets the rider closer" {
  code = "ember_-51.117.11.4"
  expect short_at(code, "Pip") == 39 and best_move(mishap_at(code, "Pip")) is none
}

test "a move that gains Bruno most is passed over, if Pip would then be told to put it back" {
  (code, moved) = ("step_-18.66.13.18_20.106.10.11", "step_-20.66.13.18_20.106.10.11")
  expect short_at(code, "Bruno") == 44 and short_at(moved, "Bruno") == 41
  expect best_move(mishap_at(moved, "Pip")) == Move { index: 0, nudge: :right, gain: :finishes }
  expect best_move(mishap_at(code, "Bruno")) == Move { index: 0, nudge: :down, gain: :closer(1) }
}

test "there's no move for Bruno, if the only way to get him closer spills Pip" {
  (code, moved) = ("smoky_19.60.8.8_-11.107.11.-1", "smoky_17.60.8.8_-11.107.11.-1")
  expect short_at(code, "Bruno") == 99 and short_at(moved, "Bruno") == 97
  expect best_move(mishap_at(moved, "Pip")) == Move { index: 0, nudge: :right, gain: :finishes }
  expect best_move(mishap_at(code, "Bruno")) is none
}

fn wins(code: Str) -> Bool {
  (volcano, course) = course_at(code)
  is_won(day_on(volcano, course).runs, volcano.thrill_wanted)
}

test "a move for Kofi mustn't lose the hill, though Mo and Bruno start after him" {
  rest = "6.17_3.95.5.29_-25.136.4.36"
  (code, right, down) = ("step_-13.60.{rest}", "step_-11.60.{rest}", "step_-13.62.{rest}")
  expect short_at(code, "Kofi") == 112
  expect short_at(right, "Kofi") == 106 and not wins(right)
  expect short_at(down, "Kofi") == 110 and wins(down)
  expect best_move(mishap_at(code, "Kofi")) == Move { index: 0, nudge: :down, gain: :closer(2) }
}

// Draws courses until the advice on one is to move a bend, whether or not it says which way.
fn drawn_advice(layout: Layout, seed: u64) -> (Text, Advice) {
  var dice = random.new(seed)
  loop {
    (volcano, course) = drawn_course(layout, edit dice)
    advice = advice_for(volcano, course) else continue
    if advice.text.contains("thrill") { continue }
    if advice.text.contains(". Move ") or advice.text.contains("ran out of speed") {
      return (code_for(volcano, course), advice)
    }
  }
}

// The meters left along the track, rounded up, and -1 for a finish. It's none if the code isn't a
// course, or the day is spoiled for someone whom the advice takes before this rider.
fn plain_short(code: Str, name: Str) -> Int? {
  (volcano, course) = try read_code(code)
  day = day_on(volcano, course)
  for other in order_of_advice {
    run = day.runs[position_of(other)]
    if other == name {
      if run.outcome == :finished { return -1 }
      return max((day.track.length() - run.last().along).ceil().to_int_clamped(), 0)
    }

    if run.outcome != :finished { return none }
    if other == "Bruno" and run.thrill < volcano.thrill_wanted { return none }
  }

  panic("nobody")
}

// Does what a player would: types each moved course into a link, and sends everyone down. It gives
// the words for the best, and its code.
fn plain_move(code: Str, name: Str) -> (Text, Text)? {
  (_, course) = try read_code(code)
  named = mishap_at(code, name).index
  before = plain_short(code, name) else panic("the advice is for the wrong rider")
  var least = before, best: (Text, Text)? = none
  for index, Bend { x, y, width, tilt } in course.bends {
    if index != named and index != named - 1 { continue }
    for (way, place) in [
      ("left", "{x - 2}.{y}"),
      ("right", "{x + 2}.{y}"),
      ("up", "{x}.{y - 2}"),
      ("down", "{x}.{y + 2}"),
    ] {
      var parts: List<Text> = code.split('_').list().map(part => "{part}")
      parts[index + 1] = "{place}.{width}.{tilt}"
      after = plain_short(parts.join("_"), name) else continue
      if after >= least { continue }
      least = after
      promise = if after == -1 {
        "finishes"
      } else {
        "gets {before - after} m closer to the finish"
      }

      best = ("Move bend {index + 1} {way} by 2 m, and {name} {promise}.", parts.join("_"))
    }
  }

  best
}

test "the advice on moving a bend agrees with trying every move" (is_near_a_win: Bool, seed: u64) {
  set_time_limit(120s)
  (code, advice) = drawn_advice(if is_near_a_win { :near_a_win } else { :slalom }, seed)
  (volcano, course) = course_at(code)
  (name, _) = advice.text.cut(' ')
  Mishap { run, index, .. } = mishap_at(code, name)
  if plain_move(code, name) is some((words, moved)) {
    expect advice.text.ends_with(". {words}")
    expect taken(advice, course).map(it => code_for(volcano, it)) == moved
  } else {
    is_stall = run.outcome == :stalled
    words = if is_stall { "Point that stretch more steeply downhill." } else { "Move the bend." }
    expect advice.text.ends_with(". {words}") and advice.bend == index and advice.nudge is none
  }
}
