// Words the advice for each kind of finding, and picks the button that follows it.
import ./course { Tilt }
import ./cure { curing_tilt, curing_width, has_curing_tilt, is_caused_by_steam }
import ./mishap { Mishap }
import ./move { Move, best_move }
import ./nudge { Nudge }
import ./report { kilometers_an_hour, place_of, trouble_spot }
import ./run { Run }
import ./shortfall { Shortfall, Tip, best_tip }
import ./track { Track }

part promises, proofs/promises

// What a player changes a bend with. Its handle moves it.
pub type Control = handle | tilt | width

// `control` is where the button after the advice leads, and `nudge` is what it does to the bend.
pub data Advice { text: Text, bend: Size? = none, control: Control = :handle, nudge: Nudge? = none }

pub fn advise_on_fall(fall: Mishap) -> Advice {
  // The button never leads to a slider that can't cure the spill.
  claim (result.control == :tilt) == has_curing_tilt(fall)
  claim (result.control == :width) == (not has_curing_tilt(fall) and curing_width(fall) is not none)

  // It makes a move just when no slider can, and some move helps.
  claim match move_for(fall) {
    some(move) => result.bend == some(move.index) and result.nudge == some(move.nudge)
    none => result.bend == some(fall.index) and result.nudge is none
  }

  // It names the rider and the bend, and then suggests just what was found.
  claim result.text.starts_with("{fall.run.rider.name} ")
  claim result.text.contains("bend {fall.index + 1}")
  claim result.text.ends_with(suggestion_for(fall))

  // Steam gets the blame just when it caused the spill.
  claim result.text.ends_with(". The steam is to blame" + suggestion_for(fall))
    == is_caused_by_steam(fall)

  // What's said to have happened never points away from the cure.
  claim if curing_tilt(fall) is some(tilt) {
    if tilt < fall.bend().tilt {
      not result.text.starts_with("{fall.run.rider.name} flew off")
    } else {
      not result.text.starts_with("{fall.run.rider.name} was too slow")
    }
  }

  (new_tilt, new_width, bend) = (curing_tilt(fall), curing_width(fall), fall.index)
  suggested = if new_tilt is some(tilt) {
    way = if tilt < fall.bend().tilt { "less" } else { "more" }
    or_widen = if new_width is some(width) { ", or widen it to {width} m" } else { "" }
    Advice { text: "Tilt it {way}, to {tilt}°{or_widen}.", bend, control: :tilt }
  } else if new_width is some(width) {
    Advice { text: "Widen it to {width} m.", bend, control: :width }
  } else {
    suggest_move(fall) else Advice { text: "Move the bend.", bend }
  }

  prove ". " + suggested.text == suggestion_for(fall)
  account = account_of_fall(fall, new_tilt)
  blame = if is_caused_by_steam(fall) { " The steam is to blame." } else { "" }
  Advice { ..suggested, text: "{account}{blame} {suggested.text}" }
}

// Flying off sounds like too little tilt, and sliding in like too much, so neither is said where
// the cure is the other way.
fn account_of_fall(fall: Mishap, new_tilt: Tilt?) -> Text {
  claim result.starts_with("{fall.run.rider.name} ") and result.contains("bend {fall.index + 1}")
  claim result.ends_with(".") and not result.ends_with("blame.")
  claim result.starts_with("{fall.run.rider.name} went over")
    or (result.starts_with("{fall.run.rider.name} flew off")
      and if new_tilt is some(tilt) { tilt >= fall.bend().tilt })
    or (result.starts_with("{fall.run.rider.name} was too slow")
      and if new_tilt is some(tilt) { tilt <= fall.bend().tilt })

  Mishap { run, track, index, .. } = fall
  (name, speed) = (run.rider.name, last_speed(run))
  present = fall.bend().tilt
  wanted = new_tilt else present
  match run.outcome {
    :spilled(:flew_off) if wanted >= present =>
      "{name} flew off {place_of(run, track, index, "")} at {speed}."
    :spilled(:slid_in) if wanted <= present =>
      "{name} was too slow for the bank {place_of(run, track, index, "at ")}, "
        + "and slid off the inside."
    else => "{name} went over the edge {place_of(run, track, index, "of ")} at {speed}."
  }
}

pub fn advise_on_stall(stall: Mishap) -> Advice {
  // The words and the button are both the best move's. With none, the button goes to the bend.
  claim result.control == :handle
  claim result.text.starts_with("{stall.run.rider.name} ")
  claim match best_move(stall) {
    some(move) => result.bend == some(move.index)
      and result.nudge == some(move.nudge)
      and result.text.ends_with(suggestion_to(move, stall.run.rider.name))
    none => result.bend == some(stall.index) and result.nudge is none
  }

  Mishap { run, track, index, .. } = stall
  account = account_of_stall(run.rider.name, place_of(run, track, index, "near "))
  suggested = suggest_move(stall) else Advice { text: steepen_it, bend: index }
  Advice { ..suggested, text: "{account} {suggested.text}" }
}

const steepen_it = "Point that stretch more steeply downhill."

fn account_of_stall(name: Str, place: Str) -> Text { "{name} ran out of speed {place}." }

// The advice's last sentence and its button, or none if no move helps.
fn suggest_move(mishap: Mishap) -> Advice? {
  Move { index, nudge, gain } = try best_move(mishap)
  promise = match gain {
    :finishes => "finishes"
    :closer(meters) => "gets {meters} m closer to the finish"
  }

  name = mishap.run.rider.name
  Advice { text: "{nudge.words(index)}, and {name} {promise}.", bend: index, nudge }
}

pub fn advise_on_thrill(shortfall: Shortfall) -> Advice {
  // The words and the button are both the best tip's. With no tip, there's no button.
  claim match best_tip(shortfall) {
    some(tip) => result.bend == some(tip.index)
      and result.nudge == some(tip.nudge)
      and result.text.ends_with(". {tip.nudge.words(tip.index)}, and he gets {tip.thrill}.")
    none =>
      result.bend is none and result.nudge is none and result.text.ends_with(". Try another line.")
  }

  name = shortfall.riders[shortfall.position].name
  wish = "{name} wanted {shortfall.thrill_wanted - shortfall.thrill} more thrill."
  Tip { index, nudge, thrill } = best_tip(shortfall)
    else return Advice { text: "{wish} No small change adds any safely. Try another line." }

  text = "{wish} {nudge.words(index)}, and he gets {thrill}."
  Advice { text, bend: index, control: control_for(nudge), nudge }
}

table control_for(nudge: Nudge) -> Control {
  :narrow or :widen        => :width
  :tilt_less or :tilt_more => :tilt
  else                     => :handle
}

// No trials are run for a boulder or lava. A fall or a stall only comes here if the course has no
// bends, and so no bank to slide down.
pub fn advise_without_trials(run: Run, track: Track) -> Advice {
  // It names the rider and the bend, and never leads to a slider.
  claim result.text.starts_with("{run.rider.name} ") and result.bend == trouble_spot(run, track)
  claim result.control == :handle and result.nudge is none

  (name, bend) = (run.rider.name, trouble_spot(run, track))
  place = bend.map(index => place_of(run, track, index, "near ")) else "near the straight"
  text = match run.outcome {
    :spilled(:hit_boulder) => "{name} hit a boulder {place}. Steer the course round it."
    :spilled(:hit_lava) => "{name} bailed out at the lava {place}. Steer the course round it."
    :spilled(_) if run.went_off_an_edge() =>
      "{name} flew off the straight at {last_speed(run)}. Add a bend to slow things down."
    :stalled => "{account_of_stall(name, place)} {steepen_it}"
    else => panic("the rider finished")
  }

  Advice { text, bend }
}

fn last_speed(run: Run) -> Text { "{kilometers_an_hour(run.last().speed)} km/h" }

// The rest is for claims.

spec fn move_for(fall: Mishap) -> Move? {
  if curing_tilt(fall) is not none or curing_width(fall) is not none { return none }
  best_move(fall)
}

// How the advice ends, from the full stop before its last sentence.
spec fn suggestion_for(fall: Mishap) -> [u8] {
  if move_for(fall) is some(move) { return suggestion_to(move, fall.run.rider.name) }
  wider = curing_width(fall)
  or_widen = if wider is some(width) { ", or widen it to {width} m." } else { "." }
  match curing_tilt(fall) {
    some(tilt) if tilt < fall.bends[fall.index].tilt => ". Tilt it less, to {tilt}°" + or_widen
    some(tilt) => ". Tilt it more, to {tilt}°" + or_widen
    none => if wider is some(width) { ". Widen it to {width} m." } else { ". Move the bend." }
  }
}

spec fn suggestion_to(move: Move, name: Str) -> [u8] {
  words = move.nudge.words(move.index)
  match move.gain {
    :finishes => ". {words}, and {name} finishes."
    :closer(meters) => ". {words}, and {name} gets {meters} m closer to the finish."
  }
}
