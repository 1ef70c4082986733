// A smooth line through the bends. It only ever heads down the hill, so it can't cross itself.
import ./point { Point, mix }

// `progress` counts the knots that have been passed, so 1.5 is halfway from the second to the
// third.
pub data Sample { place: Point, progress: F64 }

const pieces_per_leg = 48

// Returns a sample for each meter of the line. Each knot has to be further down than the last.
pub fn through(knots: [Point]) -> List<Sample> {
  var fine: List<Sample> = [Sample { place: knots[0], progress: 0.0 }]
  for leg in 0..knots.size - 1 { fine.append(leg_samples(knots, leg)) }
  every_meter(fine)
}

// How sharply the line turns at a knot. It's positive for a turn toward `sideways`.
pub fn turn_at(knots: [Point], index: Size) -> F64 {
  if index == 0 or index == knots.size - 1 { return 0.0 }
  arriving = (knots[index] - knots[index - 1]).unit()
  leaving = (knots[index + 1] - knots[index]).unit()
  arriving.sideways().dot(leaving)
}

fn heading_at(knots: [Point], index: Size) -> Point {
  if index == 0 or index == knots.size - 1 { return Point { y: 1.0 } }
  ((knots[index] - knots[index - 1]).unit() + (knots[index + 1] - knots[index]).unit()).unit()
}

// A leg is a Bézier curve whose handles are kept within its own stretch of the hill.
fn leg_samples(knots: [Point], leg: Size) -> List<Sample> {
  (from, to) = (knots[leg], knots[leg + 1])
  (setting_off, arriving) = (heading_at(knots, leg), heading_at(knots, leg + 1))
  (usual, room) = (from.distance_to(to) * 0.4, (to.y - from.y) * 0.8)
  first = from + setting_off * min(usual, room / setting_off.y)
  second = to - arriving * min(usual, room / arriving.y)

  List.filled_by(pieces_per_leg, piece => {
    t = F64(piece + 1) / F64(pieces_per_leg)
    middle = first.toward(second, t)
    place =
      from.toward(first, t).toward(middle, t).toward(middle.toward(second.toward(to, t), t), t)
    Sample { place, progress: F64(leg) + t }
  })
}

fn every_meter(fine: [Sample]) -> List<Sample> {
  var even = List<Sample>(), covered = 0.0
  for i in 1..fine.size {
    (from, to) = (fine[i - 1], fine[i])
    length = from.place.distance_to(to.place)
    while F64(even.size) < covered + length {
      share = (F64(even.size) - covered) / length
      progress = mix(from.progress, to.progress, share)
      even.push(Sample { place: from.place.toward(to.place, share), progress })
    }

    covered += length
  }

  even
}
