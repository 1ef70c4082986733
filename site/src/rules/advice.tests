import random
import ./course { Course, Width, laid_out }
import ./cure { is_cured_by }
import ./day { Day, send_down }
import ./finding { examine }
import ./fixtures {
  Layout, advice_at, advice_for, course_at, day_on, drawn_course, order_of_advice, pip, position_of,
  words_for,
}
import ./goals { is_won }
import ./link { code_for }
import ./point { point }
import ./report { result_of }
import ./rider { daredevil_position, queue }
import ./run { Outcome }
import ./sled { Sled }
import ./track { survey }
import ./volcano { Volcano }

fn says(volcano: Volcano, course: Course, words: Str) -> Bool {
  advice_for(volcano, course) is some(advice) and advice.text.contains(words)
}

fn slalom(tilt: Tilt) -> Course {
  laid_out([(11, 44, 8, tilt), (-14, 72, 8, tilt), (16, 102, 8, tilt), (-11, 130, 8, tilt)])
}

test "the daredevil's spill comes before the earlier ones of other riders" {
  expect says(:ember, Volcano.ember.first_course(), "Bruno flew off bend 2")
  expect advice_for(:ember, Volcano.ember.first_course())?.bend == 1
}

test "a beginner's trouble comes before the daredevil's" {
  expect says(:step, Volcano.step.first_course(), "Pip ran out of speed after bend 2")
}

test "the advice on tilt leads from either side to a perfect day" {
  expect says(:ember, slalom(20), "Tilt it more")
  expect says(:ember, slalom(40), "Tilt it less")
  expect advice_for(:ember, slalom(30)) is none
}

test "a straight course is dull, or runs into something" {
  expect says(:ember, laid_out([]), "Bruno wanted 70 more thrill")
  expect says(:step, laid_out([]), "Pip hit a boulder near the straight")
  expect says(:smoky, laid_out([]), "Pip bailed out at the lava")
}

test "steam is blamed for a spill that wouldn't happen without it" {
  expect advice_at("smoky_24.60.5.0_-14.92.8.20_20.128.8.15") == Advice {
    text: "Pip flew off bend 1 at 25 km/h. The steam is to blame. "
      + "Tilt it more, to 1°, or widen it to 6 m.",
    bend: 0,
    control: :tilt,
  }
}

test "steam is still blamed before a move" {
  expect words_for("smoky_-30.73.4.0_22.99.6.-10")
    == "Pip flew off bend 1 at 30 km/h. "
      + "The steam is to blame. Move bend 1 right by 2 m, and Pip gets 2 m closer to the finish."
}

test "steam isn't blamed where the rider would fly off the bend anyway" {
  code = "smoky_23.67.8.17_-19.111.12.24"
  expect words_for(code)
    == "Bruno flew off bend 1 at 66 km/h. Tilt it more, to 21°, or widen it to 14 m."
  expect cures_at(code) == ([14], [21, 22, 23, 24, 25, 26])
}

// The words that follow the sentence about what happened, which has to name this rider and bend.
fn suggestion(code: Str, name: Str, bend: Int) -> Text {
  words = words_for(code)
  (happened, suggested) = words.cut_text(". ")
  expect happened.starts_with("{name} ") and happened.contains("bend {bend}")
  suggested else ""
}

test "a bank that's too steep for the rider is to be tilted less" {
  expect suggestion("ember_-9.65.5.14_8.105.8.32", "Mo", 2) == "Tilt it less, to 16°."
  expect suggestion("step_15.66.12.19_-10.111.6.24", "Mo", 2) == "Tilt it less, to 23°."
  expect suggestion(code_for(:ember, slalom(40)), "Pip", 4) == "Tilt it less, to 32°."
}

test "widening is mentioned only where it's a cure" {
  ember = code_for(:ember, Volcano.ember.first_course())
  expect suggestion(ember, "Bruno", 2) == "Tilt it more, to 29°."

  // Only 14 m will do here.
  smoky = code_for(:smoky, Volcano.smoky.first_course())
  expect suggestion(smoky, "Bruno", 2) == "Tilt it more, to 25°, or widen it to 14 m."
}

test "each form of the advice on a slider names its settings" {
  expect words_for(code_for(:ember, Volcano.ember.first_course()))
    == "Bruno flew off bend 2 at 56 km/h. Tilt it more, to 29°."
  expect words_for(code_for(:smoky, Volcano.smoky.first_course()))
    .ends_with(". Tilt it more, to 25°, or widen it to 14 m.")
  expect words_for("ember_-20.52.8.35_20.92.7.26_-21.121.8.35")
    .ends_with(". Tilt it less, to 29°, or widen it to 10 m.")
  expect words_for("ember_-5.47.12.21_14.85.11.29_-13.119.5.23").ends_with(". Widen it to 13 m.")
}

test "tilting isn't mentioned where no tilt is a cure" {
  expect suggestion("step_22.58.5.31_-12.108.5.26", "Pip", 2) == "Widen it to 9 m."
}

test "a bend that neither slider can cure is to be moved" {
  code = "ember_-12.38.10.14_7.60.7.17_-8.81.5.13_17.104.11.22_-14.132.6.23"
  expect suggestion(code, "Bruno", 2)
    == "Move bend 2 left by 2 m, and Bruno gets 2 m closer to the finish."
}

test "with cures on both sides, the nearer one wins, and less on a tie" {
  // At 26°, the nearest cures are 19° and 30°.
  expect suggestion("ember_19.62.4.11_-16.106.10.26", "Pip", 2) == "Tilt it more, to 30°."

  // At 29°, they're 23° and 35°.
  expect suggestion("step_-21.48.6.3_6.85.14.26_-6.117.7.29", "Pip", 3) == "Tilt it less, to 23°."
}

test "a cure is found at the far end of the slider" {
  // At -10°, the only cure is 45°.
  code = "step_12.42.14.-10_-16.71.12.19_15.96.7.-8_-18.127.5.23"
  expect suggestion(code, "Pip", 1) == "Tilt it more, to 45°."
}

test "the sentence about what happened doesn't point away from the cure" {
  expect words_for("ember_-9.65.5.14_8.105.8.32")
    == "Mo went over the edge after bend 2 at 47 km/h. Tilt it less, to 16°."
  expect words_for("step_14.64.4.33_-6.108.8.1")
    == "Pip was too slow for the bank at bend 1, and slid off the inside. "
      + "Tilt it less, to 17°, or widen it to 7 m."

  // Mo slides off the inside here, and yet needs more tilt.
  expect words_for("step_16.60.11.18_-6.114.12.-1")
    .starts_with("Mo went over the edge after bend 2")
}

// More tilt would keep Bruno on, but Mo would spill, and be told to tilt it less.
test "a tilt that helps Bruno and spills Mo is no cure" {
  expect advice_at("step_21.70.8.21_-16.112.9.26") == Advice {
    text: "Bruno flew off bend 1 at 61 km/h. Widen it to 9 m.",
    bend: 0,
    control: :width,
  }
}

// 35° would help Mo, and is nearer than 14°, but then Pip doesn't finish.
test "a tilt that helps Mo and spills Pip is no cure" {
  expect suggestion("ember_14.66.13.14_-8.108.11.32", "Mo", 2) == "Tilt it less, to 14°."
}

test "nothing that loses the hill is a cure for Kofi, though Mo and Bruno start after him" {
  expect suggestion("step_-13.60.6.17_3.95.5.29_-25.136.4.36", "Kofi", 1)
    == "Move bend 1 down by 2 m, and Kofi gets 2 m closer to the finish."
}

// The widths that are cures, and the tilts.
fn cures_at(code: Str) -> (List<Int>, List<Int>) {
  (volcano, course) = course_at(code)
  :fall(fall) =
    examine(day_on(volcano, course), course, volcano.thrill_wanted) else panic("nobody fell")
  widths = List.filled_by(11, i => i + 4).filter(it => is_cured_by(fall, it, fall.bend().tilt))
  tilts = List.filled_by(56, i => i - 10).filter(it => is_cured_by(fall, fall.bend().width, it))
  (widths, tilts)
}

test "the cures are just the settings that spare those who come first" {
  expect cures_at("step_21.70.8.21_-16.112.9.26") == ([9, 10, 11, 12, 13], [])
  expect cures_at("ember_14.66.13.14_-8.108.11.32") == ([], List.filled_by(12, i => i + 3))
  expect cures_at("step_-13.60.6.17_3.95.5.29_-25.136.4.36") == ([], [])
}

test "a bend in steam gets the usual advice and the usual button" {
  expect advice_at("smoky_8.68.8.36_-20.106.4.30") == Advice {
    text: "Pip flew off after bend 2 at 35 km/h. "
      + "Move bend 1 up by 2 m, and Pip gets 1 m closer to the finish.",
    bend: 0,
    control: :handle,
    nudge: :up,
  }

  expect advice_at("smoky_21.64.4.5_-14.92.8.20_20.128.8.15") == Advice {
    text: "Mo flew off bend 1 at 31 km/h. The steam is to blame. Widen it to 9 m.",
    bend: 0,
    control: :width,
  }
}

// Pip's run ends like this, at 36 km/h and `past` meters beyond the course's only bend, which is
// tilted 20°.
fn staged(outcome: Outcome, past: F64) -> Mishap {
  course = laid_out([(16, 86, 8, 20)])
  track = survey(Volcano.ember.hill(), course)
  last = Sled { along: F64(track.meter_of_bend(0)) + past, speed: 10.0, place: point(0, 0) }
  run = Run { rider: queue[pip], outcome, trail: [last], thrill: 0 }
  Mishap {
    run,
    riders: queue,
    position: 0,
    thrill_wanted: 70,
    track,
    bends: course.bends,
    index: 0,
  }
}

test "each way of going off an edge is told as before, at or after its bend" {
  (outcome, curing, opening, nearby, ending) = each(
    (Outcome.spilled(:flew_off), 21, "Pip flew off", " ", " at 36 km/h."),
    (:spilled(:flew_off), 19, "Pip went over the edge", " of ", " at 36 km/h."),
    (:spilled(:slid_in), 19, "Pip was too slow for the bank", " at ", ", and slid off the inside."),
  )

  for (past, side) in [(-21.0, " before "), (20.0, nearby), (21.0, " after ")] {
    expect account_of_fall(staged(outcome, past), Tilt(curing)) == "{opening}{side}bend 1{ending}"
  }
}

test "each other mishap is told as before, near or after its bend" {
  (outcome, opening) = each(
    (Outcome.stalled, "Pip ran out of speed"),
    (:spilled(:hit_boulder), "Pip hit a boulder"),
    (:spilled(:hit_lava), "Pip bailed out at the lava"),
  )

  for (past, side) in [(-21.0, "before"), (20.0, "near"), (21.0, "after")] {
    fall = staged(outcome, past)
    expect advise_without_trials(fall.run, fall.track).text.starts_with("{opening} {side} bend 1. ")
  }
}

// A day whose advice has to explain why the rider at `position` went off an edge at `bend`.
type Case { volcano: Volcano, course: Course, day: Day, position: Size, bend: Size }

// Draws courses until one of them makes a Case.
fn drawn_case(layout: Layout, seed: u64) -> Case {
  var dice = random.new(seed)
  loop {
    (volcano, course) = drawn_course(layout, edit dice)
    day = day_on(volcano, course)
    if layout == :near_a_win and not is_won(day.runs, volcano.thrill_wanted) { continue }
    advice = advice_for(volcano, course) else continue
    position = queue.find_where(rider => advice.text.starts_with(rider.name)) else panic("nobody")
    bend = trouble_spot(day.runs[position], day.track) else continue
    if day.runs[position].outcome is :spilled(:flew_off) | :spilled(:slid_in) {
      return Case { volcano, course, day, position, bend }
    }
  }
}

// Does what a player would: sets the bend's sliders, and sends everyone down again.
fn Case.is_cured_by(self, width: Width, tilt: Tilt) -> Bool {
  var changed = copy @course
  changed.shape(@bend, width, tilt)
  day = day_on(@volcano, changed)
  for name in order_of_advice {
    if name == queue[@position].name { break }
    run = day.runs[position_of(name)]
    if run.outcome != :finished { return false }
    if name == "Bruno" and run.thrill < @volcano.thrill_wanted { return false }
  }

  @does_better_on(day)
}

fn Case.does_better_without_steam(self) -> Bool {
  var clear = copy @volcano.hill()
  clear.patches.retain(patch => patch.feature is :boulder | :lava)
  @does_better_on(send_down(queue, survey(clear, @course)))
}

fn Case.does_better_on(self, day: Day) -> Bool {
  (before, after) = (@day.runs[@position], day.runs[@position])
  if after.outcome == :finished { return true }
  spills_there = after.outcome is :spilled(_) and trouble_spot(after, day.track) == @bend
  after.last().along > before.last().along and not spills_there
}

// Each number that the words say to go to, in this unit.
fn settings_in(words: Str, unit: Str) -> List<Int> {
  words.split_text(" to ").list()[1..].filter_map(part => part.cut_text(unit).0.to_int())
}

test "the advice for going off an edge agrees with trying every setting" (
  layout: Layout,
  seed: u64,
) {
  set_time_limit(120s)
  case = drawn_case(layout, seed)
  bend = case.course.bends[case.bend]
  tilts = List.filled_by(56, i => i - 10).filter(tilt => case.is_cured_by(bend.width, tilt))
  widths = List.filled_by(11, i => i + 4).filter(width => width > bend.width)
  least = widths.first_where(width => case.is_cured_by(width, bend.tilt))
  can_widen = least is not none
  nearest = tilts.min_by(tilt => ((tilt - bend.tilt).abs(), tilt))

  advice = advice_for(case.volcano, case.course) else panic("there's no advice")
  words = advice.text.lower_ascii()
  is_steam_to_blame = case.does_better_without_steam()
  expect words.contains("steam") == is_steam_to_blame
  expect words.contains(". the steam is to blame. ") == is_steam_to_blame
  expect words.contains("tilt it less") == (nearest is some(tilt) and tilt < bend.tilt)
  expect words.contains("tilt it more") == (nearest is some(tilt) and tilt > bend.tilt)
  expect words.contains("widen") == can_widen
  expect settings_in(words, "°") == [nearest].filter_map(it => it)
  expect settings_in(words, " m") == [least].filter_map(it => it)
  expect words.contains("bend {case.bend + 1}")
  expect advice.nudge is not none or advice.bend == case.bend
  expect words.contains("move") == (nearest is none and not can_widen)
  expect advice.control
    == if nearest is not none { :tilt } else if can_widen { :width } else { :handle }
}

test "the table and the advice both say where a mishap is" (layout: Layout, seed: u64) {
  var dice = random.new(seed)
  (volcano, course) = drawn_course(layout, edit dice)
  day = day_on(volcano, course)
  words = advice_for(volcano, course)?.text else ""
  for run in day.runs.filter(it => it.outcome != :finished) {
    index = trouble_spot(run, day.track) else panic("there are no bends")
    (bend, meter) = (course.bends[index], day.track.meter_of_bend(index))
    expect day.track.stations[meter].place.distance_to(point(bend.x, bend.y)) <= 1.0

    past = run.last().along - F64(meter)
    for (side, is_there) in [("before", past < -20.0), ("after", past > 20.0)] {
      place = " {side} bend {index + 1}"
      expect result_of(run, day.track).ends_with(place) == is_there
      if words.starts_with(run.rider.name) { expect words.contains(place) == is_there }
    }
  }
}

// The proof that advice never circles needs there to be just one, and the Thrill tab starts on him.
expect queue.count(rider => rider.role == :daredevil) == 1
expect queue[daredevil_position].role == :daredevil
