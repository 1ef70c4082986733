// Splits a rider's thrill among the bends that earned it.
import ./run { Run, thrill_at }
import ./track { Track }

// Each bend's share, from the top of the course.
pub fn shares_of(run: Run, track: Track) -> List<Int> {
  claim result.size == track.bend_count

  // No point is lost or made up.
  claim if track.bend_count > 0 { result.sum() == run.thrill }

  if track.bend_count == 0 { return [] }
  apportion(run.thrill, earnings_of(run, track))
}

// How much each share has gained. Bends can't be matched up unless there were as many before.
pub fn gains_since(before: [Int], shares: [Int]) -> List<Int> {
  claim result.size == shares.size
  claim every bend, gain in result {
    if before.size == shares.size { before[bend] + gain == shares[bend] } else { gain == 0 }
  }

  if before.size != shares.size { return List.filled(shares.size, 0) }
  List.filled_by(shares.size, bend => shares[bend] - before[bend])
}

// What each bend earned, before any rounding.
fn earnings_of(run: Run, track: Track) -> List<F64> {
  require track.bend_count > 0
  claim result.size == track.bend_count

  numbers = List.filled_by(track.bend_count, bend => F64(track.meter_of_bend(bend)))
  var earned = List.filled(track.bend_count, 0.0)
  for sled in run.trail {
    earned[nearest(numbers, sled.along)] += thrill_at(sled, track)
  }

  earned
}

// The bend whose number is nearest along the track, or the upper one on a tie. That isn't
// always the one that `Track.bend_at` gives.
fn nearest(numbers: [F64], along: F64) -> Size {
  require numbers.size > 0
  claim result < numbers.size
  claim every number in numbers {
    not ((number - along).abs() < (numbers[result] - along).abs())
  }

  claim every upper in numbers[..result] {
    not ((upper - along).abs() <= (numbers[result] - along).abs())
  }

  var best = 0
  for bend, number in numbers {
    if (number - along).abs() < (numbers[best] - along).abs() { best = bend }
  }

  best
}

// Rounds each amount down, and deals the rest of the total to the largest fractions first. A total
// that's the amounts' rounded sum leaves at most one point for each.
fn apportion(total: Int, amounts: [F64]) -> List<Int> {
  require amounts.size > 0
  claim result.size == amounts.size and result.sum() == total

  // With at most a point left for each, every share is its amount rounded down, or one more.
  spec floors = amounts.map(amount => amount.floor().to_int_clamped())
  claim if 0 <= total - floors.sum() <= amounts.size {
    every bend, share in result { floors[bend] <= share <= floors[bend] + 1 }
  }

  // No bend gets a point ahead of one with a larger fraction, or of an upper one with the same.
  claim every lucky in 0..amounts.size {
    every other in 0..amounts.size {
      if result[lucky] - floors[lucky] > result[other] - floors[other] {
        (won, lost) = (fraction(amounts[lucky]), fraction(amounts[other]))
        not (lost > won or (lost == won and other < lucky))
      }
    }
  }

  var shares = amounts.map(amount => amount.floor().to_int_clamped())
  left_over = total - shares.sum()
  (for_all, extras) = (left_over.floor_div(amounts.size), left_over.floor_mod(amounts.size))

  // The sort is stable, so the upper bend comes first on a tie.
  order = List.filled_by(amounts.size, bend => bend).sorted_by(bend => -fraction(amounts[bend]))
  for place, bend in order {
    invariant shares.sum() == total - left_over + place * for_all + min(place, extras)
    invariant every i, other in order {
      shares[other]
        == floors[other] + if i >= place { 0 } else if i < extras { for_all + 1 } else { for_all }
    }

    shares[bend] += for_all + if place < extras { 1 } else { 0 }
  }

  shares
}

fn fraction(amount: F64) -> F64 { amount - amount.floor() }
