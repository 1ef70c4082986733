// The forces on one sled, over one tick. Units are meters and seconds.
import ./braking { Speed, is_startled_by }
import ./ground { Cell, Ground, loose_friction }
import ./point { Point, mix }
import ./rider { Rider }
import ./track { Station, Track, longest_track }

part proofs/sled

pub const ticks_per_second = 40
const tick = 1.0 / F64(ticks_per_second)
const gravity = 10.0
const push_off_speed = 3.0

// The air's force in newtons at 1 m/s. It's the same for everyone, so it slows a light rider most.
const air_drag = 0.28

// The share of a rider's steering effort that's lost from their speed.
const steering_drag = 0.12

pub data Sled {
  along: F64 = 0.0,
  // How far the sled is from the middle of the track, and how fast that's changing.
  offset: F64 = 0.0,
  drift: F64 = 0.0,
  speed: F64 = push_off_speed,
  place: Point,
  // Whether the rider is braking at this moment.
  is_braking: Bool = false,
  is_skidding: Bool = false,
}

pub fn at_gate(track: Track, rider: Rider) -> Sled {
  claim result.along == 0.0 and identical(result.place, track.place_at(0.0, result.offset))

  offset = track.stations[0].half_width * F64(rider.line) / 100.0
  Sled { offset, place: track.place_at(0.0, offset) }
}

pub fn cell_at(place: Point) -> Cell {
  // It's the square meter that the place is in.
  claim if place.x.abs() <= 1e6 { (F64(result.x) - place.x).abs() <= 0.500001 }
  claim if place.y.abs() <= 1e6 { (F64(result.y) - place.y).abs() <= 0.500001 }

  Cell { x: place.x.round().to_int_clamped(), y: place.y.round().to_int_clamped() }
}

// How hard the sled is being turned, as a multiple of gravity.
pub fn Sled.cornering(self, station: Station) -> F64 {
  @speed * @speed * station.curvature / gravity
}

// What the rider decides from their speed and the track in front of them.
pub fn wants_to_brake(rider: Rider, track: Track, along: F64, speed: F64) -> Bool {
  // The view starts at the meter that the sled is on, and runs down the track from there.
  claim if 0.0 <= along <= track.length() and 0.0 <= speed <= 100.0 {
    (here, tenths) = (Int(along), Int(speed * 10.0))
    result == any meter in here..track.curves.size {
      is_startled_by(rider, tenths, meter - here, track.curves[here..])
    }
  }

  felt: Speed = (speed * 10.0).to_int_clamped(0, 1000)
  braking.should_brake(rider, felt, track.curves[track.meter_at(along)..])
}

// Where the sled is one tick later.
pub fn Sled.next(self, rider: Rider, track: Track, ground: Ground) -> Sled {
  claim result.is_braking == wants_to_brake(rider, track, result.along, result.speed)
  claim identical(result.place, track.place_at(result.along, result.offset))

  // A sled that hasn't stalled has moved on down the track.
  claim if 0.0 <= @along <= F64(longest_track) and result.speed >= 0.6 {
    result.along >= @along + 0.0149
  }

  station = track.stations[track.meter_at(@along)]
  forces = @forces_across(rider, station)
  slowing = @slowing(rider, forces, ground.friction(cell_at(@place)))
  speed = speed_after(@speed, station.grade, slowing)
  drift = @drift + (forces.slide + forces.steering) * tick
  (along, offset) = (@along + speed * tick, @offset + drift * tick)

  // This keeps the search short, by leaving the forces out of the arithmetic.
  proof speed_carries_it_on(@along, speed)
  Sled {
    along,
    offset,
    drift,
    speed,
    place: track.place_at(along, offset),
    is_braking: wants_to_brake(rider, track, along, speed),
    is_skidding: forces.is_skidding,
  }
}

fn speed_after(speed: F64, grade: F64, slowing: F64) -> F64 {
  max(speed + (gravity * grade - slowing) * tick, 0.0)
}

// These are accelerations. `slide` is what's left of the turn's outward fling after the bank has
// pulled the other way, and `pressure` is how hard the sled is pressed into the cinders.
type Forces { slide: F64, steering: F64, pressure: F64, is_skidding: Bool }

fn Sled.forces_across(self, rider: Rider, station: Station) -> Forces {
  // Not even a bend that leans out can lift a sled off the ground.
  claim not (result.pressure < 1.9)

  (sine, cosine) = (station.tilt.sin(), station.tilt.cos())
  slide = gravity * (sine - @cornering(station) * cosine)
  pressure = gravity * max(cosine + @cornering(station) * sine, 0.2)
  grip = pressure * F64(rider.skill) / 100.0

  // A rider steers for their own line, but lets a hard turn carry them part of the way up the bank.
  carried = min(0.3 * station.half_width, 0.9) * (slide / max(grip, 0.1)).clamp(-1.0, 1.0)
  line = F64(rider.line) / 100.0 * station.half_width + carried + @wobble(rider)
  correction = 5.0 * (line - @offset) - 4.5 * @drift
  steering = (correction - slide).clamp(-grip, grip)
  Forces { slide, steering, pressure, is_skidding: slide.abs() > grip }
}

// How many meters a rider strays from their line. It grows with speed, and most for the unskilled,
// which is why a beginner needs more room in the afternoon.
fn Sled.wobble(self, rider: Rider) -> F64 {
  clumsiness = F64(max(66 - rider.skill, 0)) / 100.0
  0.045 * clumsiness * @speed * @speed * (@along / 7.0 + F64(rider.weight)).sin()
}

fn Sled.slowing(self, rider: Rider, forces: Forces, friction: Int) -> F64 {
  runners = F64(friction) / 1_000_000.0 * forces.pressure + steering_drag * forces.steering.abs()
  air = air_drag * @speed * @speed / F64(rider.weight)
  runners + air + if @is_braking { heels(rider, friction) } else { 0.0 }
}

// Heels bite less on packed ground, and have more to stop under a heavy rider.
fn heels(rider: Rider, friction: Int) -> F64 {
  bite = mix(0.6, 1.0, F64(friction) / F64(loose_friction))
  gravity * F64(rider.habit.force) / 100.0 * bite * (70.0 / F64(rider.weight)).sqrt()
}

// Packing anywhere but under a sled makes no difference to it.
pub proof fn feels_only_its_own_cell(
  sled: Sled,
  rider: Rider,
  track: Track,
  one: Ground,
  other: Ground,
) {
  require one.load(cell_at(sled.place)) == other.load(cell_at(sled.place))
  claim identical(sled.next(rider, track, one), sled.next(rider, track, other))
}

// The sled is going at up to 360 km/h on a real slope, and won't stall in the next tick.
spec fn Sled.keeps_going(self, rider: Rider, track: Track, ground: Ground) -> Bool {
  0.0 <= @speed <= 100.0
    and track.stations[track.meter_at(@along)].grade.abs() <= 1.0
    and @next(rider, track, ground).speed >= 0.6
}

// Each tick of braking takes at least 4 cm/s from a sled, whoever rides it, on any ground.
pub proof fn braking_slows_a_sled(coasting: Sled, rider: Rider, track: Track, ground: Ground) {
  require not coasting.is_braking, coasting.keeps_going(rider, track, ground)
  claim Sled { ..coasting, is_braking: true }.next(rider, track, ground).speed + 0.04
    <= coasting.next(rider, track, ground).speed

  station = track.stations[track.meter_at(coasting.along)]
  forces = coasting.forces_across(rider, station)
  heels_take_speed(coasting, rider, station.grade, forces, ground.friction(cell_at(coasting.place)))
}

// A sled is faster after a tick on ground that has less friction, whether or not it's braking.
pub proof fn packing_speeds_a_sled(
  sled: Sled,
  rider: Rider,
  track: Track,
  loose: Ground,
  packed: Ground,
) {
  require sled.keeps_going(rider, track, loose)
  require packed.friction(cell_at(sled.place)) < loose.friction(cell_at(sled.place))
  claim sled.next(rider, track, packed).speed > sled.next(rider, track, loose).speed

  station = track.stations[track.meter_at(sled.along)]
  (forces, cell) = (sled.forces_across(rider, station), cell_at(sled.place))
  (less, more) = (packed.friction(cell), loose.friction(cell))
  slowing_is_bounded(sled.speed, station.grade, sled.slowing(rider, forces, more))
  less_friction_slows_less(sled, rider, forces, less, more)
  less_slowing_is_faster(
    sled.speed,
    station.grade,
    sled.slowing(rider, forces, less),
    sled.slowing(rider, forces, more),
  )
}
