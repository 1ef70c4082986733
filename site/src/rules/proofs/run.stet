// Lemmas that show that every run ends.
part of run

// Unless it has just stalled, the sled has covered nearly as much as it would at the stall speed.
spec fn is_making_headway(sled: Sled, ticks: Int) -> Bool {
  if sled.speed >= stall_speed { F64(ticks) * 0.0145 <= sled.along }
}

proof fn keeps_making_headway(now: Sled, ticks: Size, rider: Rider, track: Track, ground: Ground) {
  require is_making_headway(now, ticks), outcome_of(now, track) is none
  claim ticks < 69 * track.stations.size
  claim is_making_headway(now.next(rider, track, ground), ticks + 1)

  // This keeps the search short, by leaving the forces out of the arithmetic.
  gains_survive_rounding(ticks, now.along, now.next(rider, track, ground).along)
}

proof fn gains_survive_rounding(ticks: Size, before: F64, after: F64) {
  require F64(ticks) * 0.0145 <= before <= F64(longest_track)
  claim if after >= before + 0.0149 { F64(ticks + 1) * 0.0145 <= after }
}
