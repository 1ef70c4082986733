// When a rider brakes. It's all in whole numbers, so that the rule can be proved exactly.
import ./rider { Rider }

// In tenths of a meter a second.
pub type Speed = Int where 0 <= it <= 1000

// In tenths of a meter. A straight counts as a very gentle bend, so nerve limits speed there too.
pub const straight = 1200
pub type Radius = Int where 1 <= it <= straight

// How far the ground leans into a bend, as its rise in 100 across. It's negative if it leans out.
pub type Lean = Int where -100 < it <= 100

// How many meters anyone can see into steam.
pub const steam_sight = 4

// How one meter of the course looks to a rider who is coming up to it.
pub data Curve { radius: Radius, lean: Lean = 0, is_in_steam: Bool = false }

// Steam hides this meter, and so all the track beyond it too.
pub fn blocks_the_view(meters_away: Size, curve: Curve) -> Bool {
  curve.is_in_steam and meters_away > steam_sight
}

// Whether the rider would reach this curve faster than they dare, even after slowing as they
// usually do. Both sides are squares of a speed, in hundredths.
fn is_alarming(rider: Rider, speed: Speed, meters_away: Int, curve: Curve) -> Bool {
  dared = rider.nerve * ((100 + curve.lean) * curve.radius)
  shed_on_the_way = 2000 * rider.habit.planned * meters_away
  100 * speed * speed > dared + shed_on_the_way
}

// The braking rule, kept apart from the two functions above so that it checks them. A rider brakes
// for a curve that they can see, if it would pull harder than their nerve allows on its bank, even
// after slowing at their planned rate.
pub spec fn is_startled_by(rider: Rider, speed: Int, meters_away: Int, ahead: [Curve]) -> Bool {
  curve = ahead.get(meters_away) else return false
  is_seen = meters_away <= rider.sight
    and every meters in 5..=meters_away { not ahead[meters].is_in_steam }

  // With gravity at 10 m/s², a pull in percent is a speed's square over a radius, both in tenths.
  arriving_squared = speed * speed - 20 * rider.habit.planned * meters_away
  is_seen and 100 * arriving_squared > rider.nerve * (100 + curve.lean) * curve.radius
}

// `ahead` has a curve for each meter of the course, starting under the sled.
pub fn should_brake(rider: Rider, speed: Speed, ahead: [Curve]) -> Bool {
  claim result == any meters in 0..ahead.size { is_startled_by(rider, speed, meters, ahead) }

  for meters in 0..min(ahead.size, rider.sight + 1) {
    curve = ahead[meters]
    if blocks_the_view(meters, curve) { break }
    if is_alarming(rider, speed, meters, curve) { return true }
  }

  false
}

// Nothing beyond a rider's sight, or deep in steam, changes what they do.
pub proof fn unseen_bends_change_nothing(rider: Rider, speed: Speed, one: [Curve], other: [Curve]) {
  require one.size == other.size
  require every meters in 0..one.size {
    is_hidden = meters > steam_sight and one[meters].is_in_steam and other[meters].is_in_steam
    meters > rider.sight or is_hidden or one[meters] == other[meters]
  }

  claim should_brake(rider, speed, one) == should_brake(rider, speed, other)
}

// Once steam hides a meter, the track could do anything from there on, or end.
pub proof fn track_behind_steam_changes_nothing(
  rider: Rider,
  speed: Speed,
  one: [Curve],
  other: [Curve],
  hidden: Size,
) {
  require 4 < hidden < min(one.size, other.size), one[hidden].is_in_steam, other[hidden].is_in_steam
  require one[..hidden] == other[..hidden]
  claim should_brake(rider, speed, one) == should_brake(rider, speed, other)
}

// With no steam on the track, a rider heeds every meter that's within their sight.
pub proof fn clear_air_hides_nothing(rider: Rider, speed: Speed, ahead: [Curve]) {
  require every curve in ahead { not curve.is_in_steam }
  claim should_brake(rider, speed, ahead) == any meters, curve in ahead {
    meters <= rider.sight and is_alarming(rider, speed, meters, curve)
  }
}

// Wherever a rider brakes, so would one who is alike but has less nerve.
pub proof fn less_nerve_never_brakes_less(bold: Rider, timid: Rider, speed: Speed, ahead: [Curve]) {
  require timid.nerve <= bold.nerve, timid.sight == bold.sight, timid.habit == bold.habit
  claim if should_brake(bold, speed, ahead) { should_brake(timid, speed, ahead) }
}

// Nobody lets go of the brake because they've sped up.
pub proof fn more_speed_never_brakes_less(rider: Rider, slow: Speed, fast: Speed, ahead: [Curve]) {
  require slow <= fast
  claim if should_brake(rider, slow, ahead) { should_brake(rider, fast, ahead) }
}

// On a flat bend, a rider always brakes once it pulls harder than their nerve allows.
pub proof fn brakes_when_frightened(rider: Rider, speed: Speed, ahead: [Curve]) {
  require ahead.size > 0, ahead[0].lean == 0
  claim if speed * speed > rider.nerve * ahead[0].radius { should_brake(rider, speed, ahead) }
}

pub proof fn never_brakes_at_rest(rider: Rider, ahead: [Curve]) {
  claim not should_brake(rider, 0, ahead)
}
