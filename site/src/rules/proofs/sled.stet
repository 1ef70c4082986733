// Lemmas that show that rounding can't hide what speed, brakes and packed ground do in a tick.
part of sled

proof fn speed_carries_it_on(along: F64, speed: F64) {
  claim if 0.0 <= along <= F64(longest_track) and speed >= 0.6 {
    along + speed * tick >= along + 0.0149
  }
}

// The prover can't follow a sine to bound the forces, but ones that were huge would stall the sled.
proof fn slowing_is_bounded(speed: F64, grade: F64, slowing: F64) {
  require 0.0 <= speed <= 100.0, grade.abs() <= 1.0, speed_after(speed, grade, slowing) >= 0.6
  claim slowing <= 5000.0
}

proof fn heels_always_bite(rider: Rider, friction: Int) {
  require 40_000 <= friction <= 240_000
  claim 1.7 <= heels(rider, friction) <= 11.0
}

proof fn heels_take_speed(coasting: Sled, rider: Rider, grade: F64, forces: Forces, friction: Int) {
  require not coasting.is_braking, 0.0 <= coasting.speed <= 100.0, grade.abs() <= 1.0
  require 40_000 <= friction <= 240_000, not (forces.pressure < 1.9)
  require speed_after(coasting.speed, grade, coasting.slowing(rider, forces, friction)) >= 0.6
  claim speed_after(
    coasting.speed,
    grade,
    Sled { ..coasting, is_braking: true }.slowing(rider, forces, friction),
  ) + 0.04 <= speed_after(coasting.speed, grade, coasting.slowing(rider, forces, friction))

  slowing = coasting.slowing(rider, forces, friction)
  slowing_is_bounded(coasting.speed, grade, slowing)
  heels_always_bite(rider, friction)
  prove 0.0 <= slowing
  prove Sled { ..coasting, is_braking: true }.slowing(rider, forces, friction)
    == slowing + heels(rider, friction)
}

proof fn less_friction_slows_less(sled: Sled, rider: Rider, forces: Forces, less: Int, more: Int) {
  require 40_000 <= less < more <= 240_000, not (forces.pressure < 1.9)
  require 0.0 <= sled.speed <= 100.0, sled.slowing(rider, forces, more) <= 5000.0
  claim 0.0 <= sled.slowing(rider, forces, less) <= sled.slowing(rider, forces, more) - 1e-6

  prove 1.7 <= heels(rider, less) <= heels(rider, more) <= 11.0
  prove F64(more) / 1_000_000.0 * forces.pressure <= 5000.0
  prove 1.9 <= forces.pressure <= 200_000.0
  prove steering_drag * forces.steering.abs() <= 5000.0
  prove forces.steering.abs() <= 50_000.0
  prove F64(less) / 1_000_000.0 * forces.pressure + 1.5e-6
    <= F64(more) / 1_000_000.0 * forces.pressure
}

proof fn less_slowing_is_faster(speed: F64, grade: F64, less: F64, more: F64) {
  require 0.0 <= speed <= 100.0, grade.abs() <= 1.0, speed_after(speed, grade, more) >= 0.6
  require 0.0 <= less <= more - 1e-6, more <= 5000.0
  claim speed_after(speed, grade, less) > speed_after(speed, grade, more)
}
