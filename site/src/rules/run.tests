import ./course { Tilt, Width, laid_out }
import ./fixtures
import ./hill { Hill, Patch, little_ember }
import ./point { point }
import ./rider { queue }
import ./track { survey }

const ramp = Hill { top_slope: 0.75, foot_slope: 0.75 }
const pip = queue[fixtures.pip]
const bruno = queue[fixtures.bruno]

fn slalom(width: Width, tilt: Tilt) -> Track {
  places = [(14, 44), (-18, 72), (20, 102), (-12, 130)]
  survey(little_ember, laid_out(places.map(((x, y)) => (x, y, width, tilt))))
}

fn straight_down(hill: Hill) -> Track { survey(hill, laid_out([])) }

// The slope pulls at 6 m/s² and friction holds back 2.4, while the air takes 0.28 v² / 200. Over
// 138 m from 3 m/s, that gives v² = 2571 - 2562 e^(-0.386), so v is 28.8. A skill of 100 leaves out
// the wobble, which would cost a little more.
test "a straight run reaches the speed that the forces predict" {
  run = ride(Rider { ..bruno, weight: 200, skill: 100 }, straight_down(ramp), Ground())
  expect run.outcome == :finished and run.thrill == 0
  expect run.top_speed().is_near(28.8, 0.2)
}

test "the air slows a light rider more than a heavy one" {
  light = ride(Rider { ..bruno, weight: 40 }, straight_down(ramp), Ground())
  expect light.top_speed() + 5.0 < ride(bruno, straight_down(ramp), Ground()).top_speed()
}

// Friction wins by 2.4 m/s² on level ground, which stops 3 m/s in 1.8 m.
test "a sled stalls on level ground" {
  run = ride(bruno, straight_down(Hill { top_slope: 0.0, foot_slope: 0.0 }), Ground())
  expect run.outcome == :stalled and run.last().along.is_near(1.8, 0.1)
}

test "a boulder or lava spills a rider at its edge" {
  (feature, spill) = each((hill.Feature.boulder, Spill.hit_boulder), (:lava, :hit_lava))
  obstacle = Patch { feature, center: point(0, 70), radius: 5.0 }
  run = ride(pip, straight_down(Hill { ..ramp, patches: [obstacle] }), Ground())
  expect run.outcome == :spilled(spill)
  just_before = run.trail[run.trail.size - 2].place
  expect run.last().place.distance_to(obstacle.center)
    < 5.0
    <= just_before.distance_to(obstacle.center)
}

test "a flat bend throws the daredevil, and a banked one holds him" {
  expect ride(bruno, slalom(8, 0), Ground()).outcome == :spilled(:flew_off)
  expect ride(bruno, slalom(8, 30), Ground()).outcome == :finished
}

test "a beginner slides off the inside of a steep bank" {
  expect ride(pip, slalom(8, 45), Ground()).outcome == :spilled(:slid_in)
}

test "narrow bends thrill more than wide ones" {
  expect ride(bruno, slalom(7, 35), Ground()).thrill > ride(bruno, slalom(13, 35), Ground()).thrill
}

test "a timid rider brakes for the first bend, and is slower through it than a fearless one" {
  track = slalom(8, 15)
  apex = F64(track.meter_of_bend(0))
  timid = ride(Rider { ..bruno, nerve: 25 }, track, Ground()).trail.filter(it => it.along < apex)
  fearless = ride(bruno, track, Ground()).trail.filter(it => it.along < apex)
  expect timid.any(sled => sled.is_braking) and not fearless.any(sled => sled.is_braking)
  expect timid[timid.size - 1].speed + 3.0 < fearless[fearless.size - 1].speed
}

test "a rider's brakes follow the bends in front of the sled, at its speed" {
  (rider, track) = (queue[each(0, 4, 8)], slalom(8, 15))
  trail = ride(rider, track, Ground()).trail
  expect trail.any(sled => sled.is_braking)
  for sled in trail[1..] {
    // This is the rule again, in meters and seconds. Rounding may tip a case that's very close.
    var excess = -F64.infinity()
    for meters in 0..=rider.sight {
      curve = track.curves.get(sled.along.floor().to_int_clamped() + meters) else break
      dared = F64(rider.nerve) / 10.0 * (1.0 + F64(curve.lean) / 100.0) * F64(curve.radius) / 10.0
      shed = 2.0 * F64(rider.habit.planned) / 10.0 * F64(meters)
      excess = max(excess, sled.speed - (dared + shed).sqrt())
    }

    if excess > 0.1 or excess < 0.0 { expect sled.is_braking == (excess > 0.0) }
  }
}
