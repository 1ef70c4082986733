// What to tell the player about a day that's over.
import ./course { Course, Tilt, is_reshaped }
import ./cure { curing_tilt, curing_width, has_curing_tilt, is_caused_by_steam, is_cured_by }
import ./day { Day, is_whole_day, later_riders_change_nothing }
import ./goals { Goal }
import ./hill { Hill }
import ./mishap { Mishap, comes_before, is_content }
import ./move { Move, best_move, is_gained_on, meters_short }
import ./nudge { Nudge, is_nudged }
import ./report { kilometers_an_hour, place_of, trouble_spot }
import ./rider { Rider }
import ./run { Run }
import ./shortfall { Shortfall, Tip, best_tip }
import ./track { Track, sliders_keep_the_line, survey }

part proofs/advice

// What a player changes a bend with. Its handle moves it.
pub type Control = handle | tilt | width

// `control` is where the button after the advice leads, and `nudge` is what it does to the bend.
pub data Advice { text: Text, bend: Size? = none, control: Control = :handle, nudge: Nudge? = none }

// The advice on a fall, a stall or a shortfall takes trial days to work out, so it's left to
// `advise_on_fall`, `advise_on_stall` and `advise_on_thrill`. A fall is a spill off an edge.
pub type Finding = perfect | plain(Advice) | fall(Mishap) | stall(Mishap) | shortfall(Shortfall)

// How much a run matters to the advice. It's 0 if the run spoiled nothing.
spec fn urgency(run: Run, thrill_wanted: Int) -> Int {
  match run.rider.role {
    :beginner if run.outcome != :finished => 3
    :daredevil if run.outcome != :finished or run.thrill < thrill_wanted => 2
    :regular if run.outcome != :finished => 1
    else => 0
  }
}

// This is the first of the runs that matter most.
spec fn is_most_urgent(position: Int, runs: [Run], thrill_wanted: Int) -> Bool {
  run = runs.get(position) else return false
  most = urgency(run, thrill_wanted)
  most > 0 and every i, other in runs {
    if i < position {
      urgency(other, thrill_wanted) < most
    } else {
      urgency(other, thrill_wanted) <= most
    }
  }
}

spec fn went_off_an_edge(run: Run) -> Bool {
  run.outcome is :spilled(:flew_off) | :spilled(:slid_in)
}

// Looks at the first run that spoiled a goal, taking the goals in order of importance.
pub fn examine(day: Day, course: Course, thrill_wanted: Int) -> Finding {
  claim (result is :perfect) == every run in day.runs { urgency(run, thrill_wanted) == 0 }

  // The trials get the rider at fault, and this day's queue, goal, track and bends.
  claim if result is :fall(found) | :stall(found) {
    is_most_urgent(found.position, day.runs, thrill_wanted)
      and identical(found.run, day.runs[found.position])
      and found.riders == day.riders
      and found.thrill_wanted == thrill_wanted
      and identical(found.track, day.track)
      and found.bends == course.bends
      and (if result is :fall(_) {
        went_off_an_edge(found.run)
      } else {
        found.run.outcome == :stalled
      })
      and trouble_spot(found.run, day.track) == found.index
  }

  // So do the trials for more thrill, which are for a daredevil who finished. They know who else
  // did.
  claim if result is :shortfall(shortfall) {
    is_most_urgent(shortfall.position, day.runs, thrill_wanted)
      and day.runs[shortfall.position].rider.role == :daredevil
      and day.runs[shortfall.position].outcome == :finished
      and shortfall.thrill == day.runs[shortfall.position].thrill
      and shortfall.finished == day.runs.map(run => run.outcome == :finished)
      and shortfall.riders == day.riders[..day.runs.size]
      and shortfall.thrill_wanted == thrill_wanted
      and identical(shortfall.hill, day.track.hill)
      and shortfall.bends == course.bends
  }

  // Advice that needs no trials names the rider at fault, and never leads to a slider.
  claim if result is :plain(advice) {
    advice.control == :handle and advice.nudge is none and any position, run in day.runs {
      is_most_urgent(position, day.runs, thrill_wanted)
        and advice.text.starts_with("{run.rider.name} ")
        and run.outcome != :finished
        and advice.bend == trouble_spot(run, day.track)
        and not ((went_off_an_edge(run) or run.outcome == :stalled) and advice.bend is not none)
    }
  }

  for goal in Goal.all {
    position = day.runs.find_where(run => goal.is_spoiled_by(run, thrill_wanted)) else continue
    run = day.runs[position]
    if run.outcome == :finished {
      return :shortfall(Shortfall {
        riders: day.runs.map(it => it.rider),
        finished: day.runs.map(it => it.outcome == :finished),
        position,
        thrill: run.thrill,
        thrill_wanted,
        hill: day.track.hill,
        bends: course.bends,
      })
    }

    bend = trouble_spot(run, day.track)
    if (run.outcome == :stalled or run.went_off_an_edge()) and bend is some(index) {
      (riders, track, bends) = (day.riders, day.track, course.bends)
      found = Mishap { run, riders, position, thrill_wanted, track, bends, index }
      return if run.outcome == :stalled { :stall(found) } else { :fall(found) }
    }

    return :plain(advise_without_trials(run, day.track))
  }

  :perfect
}

pub fn advise_on_fall(fall: Mishap) -> Advice {
  // The button never leads to a slider that can't cure the spill.
  claim (result.control == :tilt) == has_curing_tilt(fall)
  claim (result.control == :width) == (not has_curing_tilt(fall) and curing_width(fall) is not none)

  // It makes a move just when no slider can, and some move helps.
  claim match move_for(fall) {
    some(move) => result.bend == some(move.index) and result.nudge == some(move.nudge)
    none => result.bend == some(fall.index) and result.nudge is none
  }

  // It names the rider and the bend, and then suggests just what was found.
  claim result.text.starts_with("{fall.run.rider.name} ")
  claim result.text.contains("bend {fall.index + 1}")
  claim result.text.ends_with(suggestion_for(fall))

  // Steam gets the blame just when it caused the spill.
  claim result.text.ends_with(". The steam is to blame" + suggestion_for(fall))
    == is_caused_by_steam(fall)

  // What's said to have happened never points away from the cure.
  claim if curing_tilt(fall) is some(tilt) {
    if tilt < fall.bend().tilt {
      not result.text.starts_with("{fall.run.rider.name} flew off")
    } else {
      not result.text.starts_with("{fall.run.rider.name} was too slow")
    }
  }

  (new_tilt, new_width, bend) = (curing_tilt(fall), curing_width(fall), fall.index)
  suggested = if new_tilt is some(tilt) {
    way = if tilt < fall.bend().tilt { "less" } else { "more" }
    or_widen = if new_width is some(width) { ", or widen it to {width} m" } else { "" }
    Advice { text: "Tilt it {way}, to {tilt}°{or_widen}.", bend, control: :tilt }
  } else if new_width is some(width) {
    Advice { text: "Widen it to {width} m.", bend, control: :width }
  } else {
    suggest_move(fall) else Advice { text: "Move the bend.", bend }
  }

  prove ". " + suggested.text == suggestion_for(fall)
  account = account_of_fall(fall, new_tilt)
  blame = if is_caused_by_steam(fall) { " The steam is to blame." } else { "" }
  Advice { ..suggested, text: "{account}{blame} {suggested.text}" }
}

// Flying off sounds like too little tilt, and sliding in like too much, so neither is said where
// the cure is the other way.
fn account_of_fall(fall: Mishap, new_tilt: Tilt?) -> Text {
  claim result.starts_with("{fall.run.rider.name} ") and result.contains("bend {fall.index + 1}")
  claim result.ends_with(".") and not result.ends_with("blame.")
  claim result.starts_with("{fall.run.rider.name} went over")
    or (result.starts_with("{fall.run.rider.name} flew off")
      and if new_tilt is some(tilt) { tilt >= fall.bend().tilt })
    or (result.starts_with("{fall.run.rider.name} was too slow")
      and if new_tilt is some(tilt) { tilt <= fall.bend().tilt })

  Mishap { run, track, index, .. } = fall
  (name, speed) = (run.rider.name, last_speed(run))
  present = fall.bend().tilt
  wanted = new_tilt else present
  match run.outcome {
    :spilled(:flew_off) if wanted >= present =>
      "{name} flew off {place_of(run, track, index, "")} at {speed}."
    :spilled(:slid_in) if wanted <= present =>
      "{name} was too slow for the bank {place_of(run, track, index, "at ")}, "
        + "and slid off the inside."
    else => "{name} went over the edge {place_of(run, track, index, "of ")} at {speed}."
  }
}

pub fn advise_on_stall(stall: Mishap) -> Advice {
  // The words and the button are both the best move's. With none, the button goes to the bend.
  claim result.control == :handle
  claim result.text.starts_with("{stall.run.rider.name} ")
  claim match best_move(stall) {
    some(move) => result.bend == some(move.index)
      and result.nudge == some(move.nudge)
      and result.text.ends_with(suggestion_to(move, stall.run.rider.name))
    none => result.bend == some(stall.index) and result.nudge is none
  }

  Mishap { run, track, index, .. } = stall
  account = account_of_stall(run.rider.name, place_of(run, track, index, "near "))
  suggested = suggest_move(stall) else Advice { text: steepen_it, bend: index }
  Advice { ..suggested, text: "{account} {suggested.text}" }
}

const steepen_it = "Point that stretch more steeply downhill."

fn account_of_stall(name: Str, place: Str) -> Text { "{name} ran out of speed {place}." }

// The advice's last sentence and its button, or none if no move helps.
fn suggest_move(mishap: Mishap) -> Advice? {
  Move { index, nudge, gain } = try best_move(mishap)
  promise = match gain {
    :finishes => "finishes"
    :closer(meters) => "gets {meters} m closer to the finish"
  }

  name = mishap.run.rider.name
  Advice { text: "{nudge.words(index)}, and {name} {promise}.", bend: index, nudge }
}

pub fn advise_on_thrill(shortfall: Shortfall) -> Advice {
  // The words and the button are both the best tip's. With no tip, there's no button.
  claim match best_tip(shortfall) {
    some(tip) => result.bend == some(tip.index)
      and result.nudge == some(tip.nudge)
      and result.text.ends_with(". {tip.nudge.words(tip.index)}, and he gets {tip.thrill}.")
    none =>
      result.bend is none and result.nudge is none and result.text.ends_with(". Try another line.")
  }

  name = shortfall.riders[shortfall.position].name
  wish = "{name} wanted {shortfall.thrill_wanted - shortfall.thrill} more thrill."
  Tip { index, nudge, thrill } = best_tip(shortfall)
    else return Advice { text: "{wish} No small change adds any safely. Try another line." }

  text = "{wish} {nudge.words(index)}, and he gets {thrill}."
  Advice { text, bend: index, control: control_for(nudge), nudge }
}

table control_for(nudge: Nudge) -> Control {
  :narrow or :widen        => :width
  :tilt_less or :tilt_more => :tilt
  else                     => :handle
}

// No trials are run for a boulder or lava. A fall or a stall only comes here if the course has no
// bends, and so no bank to slide down.
pub fn advise_without_trials(run: Run, track: Track) -> Advice {
  (name, bend) = (run.rider.name, trouble_spot(run, track))
  place = bend.map(index => place_of(run, track, index, "near ")) else "near the straight"
  text = match run.outcome {
    :spilled(:hit_boulder) => "{name} hit a boulder {place}. Steer the course round it."
    :spilled(:hit_lava) => "{name} bailed out at the lava {place}. Steer the course round it."
    :spilled(_) if run.went_off_an_edge() =>
      "{name} flew off the straight at {last_speed(run)}. Add a bend to slow things down."
    :stalled => "{account_of_stall(name, place)} {steepen_it}"
    else => panic("the rider finished")
  }

  Advice { text, bend }
}

fn last_speed(run: Run) -> Text { "{kilometers_an_hour(run.last().speed)} km/h" }

// The rest is for claims.

spec fn move_for(fall: Mishap) -> Move? {
  if curing_tilt(fall) is not none or curing_width(fall) is not none { return none }
  best_move(fall)
}

// How the advice ends, from the full stop before its last sentence.
spec fn suggestion_for(fall: Mishap) -> [u8] {
  if move_for(fall) is some(move) { return suggestion_to(move, fall.run.rider.name) }
  wider = curing_width(fall)
  or_widen = if wider is some(width) { ", or widen it to {width} m." } else { "." }
  match curing_tilt(fall) {
    some(tilt) if tilt < fall.bends[fall.index].tilt => ". Tilt it less, to {tilt}°" + or_widen
    some(tilt) => ". Tilt it more, to {tilt}°" + or_widen
    none => if wider is some(width) { ". Widen it to {width} m." } else { ". Move the bend." }
  }
}

spec fn suggestion_to(move: Move, name: Str) -> [u8] {
  words = move.nudge.words(move.index)
  match move.gain {
    :finishes => ". {words}, and {name} finishes."
    :closer(meters) => ". {words}, and {name} gets {meters} m closer to the finish."
  }
}

// A player who presses "Try it" and sends the riders gets the thrill that the advice names, which
// is more than before. Nobody who finished fails to.
pub proof fn a_nudge_keeps_its_promise(
  hill: Hill,
  thrill_wanted: Int,
  course: Course,
  day: Day,
  changed: Course,
  next: Day,
) {
  require survey(hill, course) returns _, survey(hill, changed) returns _
  require is_whole_day(day, day.riders, hill, course), is_whole_day(next, day.riders, hill, changed)
  require takes_the_nudge(day, course, changed, thrill_wanted)
  claim every i, run in day.runs {
    if run.outcome == :finished { next.runs[i].outcome == :finished }
  }

  claim if examine(day, course, thrill_wanted) is :shortfall(shortfall) {
    thrill = next.runs[shortfall.position].thrill
    best_tip(shortfall)?.thrill == some(thrill) and thrill > day.runs[shortfall.position].thrill
  }
}

// A player who tries the advised move and sends the riders sees that rider finish, or end just as
// much closer as they were told. Everyone who comes before that rider is still content.
pub proof fn a_move_keeps_its_promise(
  hill: Hill,
  thrill_wanted: Int,
  course: Course,
  day: Day,
  changed: Course,
  next: Day,
) {
  require survey(hill, course) returns _, survey(hill, changed) returns _
  require is_whole_day(day, day.riders, hill, course), is_whole_day(next, day.riders, hill, changed)
  require takes_the_move(day, course, changed, thrill_wanted)
  claim if examine(day, course, thrill_wanted) is :fall(found) | :stall(found) {
    best_move(found) is some(move) and is_gained_on(found, next, move.gain)
  }
}

// However many times a player takes the advice, by its nudge, its move or any cure for its fall,
// they never come back to the course that they started from.
pub proof fn advice_never_circles(
  riders: [Rider],
  hill: Hill,
  thrill_wanted: Int,
  courses: [Course],
  days: [Day],
) {
  require courses.size >= 2, days.size == courses.size
  require every course in courses { survey(hill, course) returns _ }
  require every i, day in days { is_whole_day(day, riders, hill, courses[i]) }
  require every i in 1..days.size {
    takes_a_cure(days[i - 1], courses[i - 1], courses[i], thrill_wanted)
      or takes_the_move(days[i - 1], courses[i - 1], courses[i], thrill_wanted)
      or (has_one_daredevil(riders)
        and takes_the_nudge(days[i - 1], courses[i - 1], courses[i], thrill_wanted))
  }

  claim courses[courses.size - 1] != courses[0]

  // Each day improves on the one before, but the same course would give the same day.
  prove every i in 1..days.size { improves_on(days[i], days[i - 1], thrill_wanted) } by {
    if takes_a_cure(days[i - 1], courses[i - 1], courses[i], thrill_wanted) {
      a_cure_improves_the_day(hill, thrill_wanted, courses[i - 1], days[i - 1], courses[i], days[i])
    } else if takes_the_move(days[i - 1], courses[i - 1], courses[i], thrill_wanted) {
      a_move_improves_the_day(hill, thrill_wanted, courses[i - 1], days[i - 1], courses[i], days[i])
    } else {
      a_nudge_improves_the_day(
        hill,
        thrill_wanted,
        courses[i - 1],
        days[i - 1],
        courses[i],
        days[i],
      )
    }
  }

  the_last_day_is_the_best(days, days.size - 1, thrill_wanted)
  if courses[courses.size - 1] == courses[0] {
    later_riders_change_nothing(days[0], days[days.size - 1], riders.size)
  }
}

// The day's advice is about a fall, and `changed` has that bend's sliders set to a cure.
spec fn takes_a_cure(day: Day, course: Course, changed: Course, thrill_wanted: Int) -> Bool {
  :fall(fall) = examine(day, course, thrill_wanted) else return false
  bend = changed.bends.get(fall.index) else return false
  is_reshaped(changed.bends, course.bends, fall.index, bend.width, bend.tilt)
    and is_cured_by(fall, bend.width, bend.tilt) returns _
    and is_cured_by(fall, bend.width, bend.tilt)
}

// The day's advice names a nudge, and `changed` is what its button makes of the course.
spec fn takes_the_nudge(day: Day, course: Course, changed: Course, thrill_wanted: Int) -> Bool {
  :shortfall(shortfall) = examine(day, course, thrill_wanted) else return false
  tip = best_tip(shortfall) else return false
  is_nudged(changed.bends, course.bends, tip.index, tip.nudge)
}

// The day's advice is about a fall or a stall, and `changed` has had the best move made.
spec fn takes_the_move(day: Day, course: Course, changed: Course, thrill_wanted: Int) -> Bool {
  examine(day, course, thrill_wanted) is :fall(found) | :stall(found)
    and best_move(found) is some(move)
    and is_nudged(changed.bends, course.bends, move.index, move.nudge)
}

// With two, a nudge for one could take thrill from the other.
spec fn has_one_daredevil(riders: [Rider]) -> Bool {
  every i, one in riders {
    every j, other in riders { i == j or one.role != :daredevil or other.role != :daredevil }
  }
}
