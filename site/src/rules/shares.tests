import random
import ./fixtures { Layout, bruno, day_at, day_on, drawn_course, position_of }

fn shares_at(code: Str, name: Str) -> List<Int> {
  day = day_at(code)
  shares_of(day.runs[position_of(name)], day.track)
}

test "Bruno's thrill is split among the bends that earned it" {
  expect shares_at("ember_11.44.8.24_-15.72.8.29_19.102.7.19_-12.130.7.12", "Bruno")
    == [13, 28, 16, 10]
}

test "a rider who spills has no share of the bends that they never came near" {
  opening = "ember_11.44.8.24_-15.72.8.18_19.102.7.6_-12.130.7.6"
  expect shares_at(opening, "Bruno") == [13, 18, 0, 0]
  expect shares_at(opening, "Yuki") == [9, 13, 7, 0]
  expect shares_at(opening, "Pip") == [0, 0, 0, 0]
}

test "shares that would both round up still add up to the thrill" {
  day = day_at("ember_-7.58.12.17_10.115.11.31")
  expect earnings_of(day.runs[bruno], day.track).map(it => it.to_fixed(2)) == ["0.70", "29.65"]
  expect day.runs[bruno].thrill == 30 and shares_of(day.runs[bruno], day.track) == [1, 29]
}

expect shares_at("ember", "Bruno").is_empty()

test "a moment that's halfway between two numbers belongs to the upper" {
  expect [0.0, 15.0, 15.01, 25.5, 25.51, 99.0].map(along => nearest([10.0, 20.0, 31.0], along))
    == [0, 0, 1, 1, 2, 2]
}

test "the points left over go to the largest fractions, and to the upper bend on a tie" {
  expect apportion(7, [1.25, 2.5, 3.5]) == [1, 3, 3]
  expect apportion(8, [1.25, 2.5, 3.75]) == [1, 3, 4]
  expect apportion(3, [0.875, 0.875, 0.875]) == [1, 1, 1]
  expect apportion(4, List.filled(16, 0.25)) == List.filled(4, 1) + List.filled(12, 0)
}

// The rule again. A bend has the track from halfway to the number above to halfway to the next.
fn plain_shares(run: Run, track: Track) -> List<Int> {
  earned = List.filled_by(track.bend_count, bend => {
    var sum = 0.0
    for sled in run.trail {
      if bend > 0 and sled.along <= halfway_after(bend - 1, track) { continue }
      if bend < track.bend_count - 1 and sled.along > halfway_after(bend, track) { continue }
      sum += thrill_at(sled, track)
    }

    sum
  })

  var shares = earned.map(amount => amount.to_int_clamped())
  while shares.sum() < run.thrill {
    var neediest = 0
    for bend, amount in earned {
      if amount - F64(shares[bend]) > earned[neediest] - F64(shares[neediest]) { neediest = bend }
    }

    shares[neediest] += 1
  }

  for bend, amount in earned { expect (F64(shares[bend]) - amount).abs() < 1.0 }
  shares
}

fn halfway_after(bend: Size, track: Track) -> F64 {
  F64(track.meter_of_bend(bend) + track.meter_of_bend(bend + 1)) / 2.0
}

test "every rider's shares agree with a plain version of the rule" (layout: Layout, seed: u64) {
  var dice = random.new(seed)
  (volcano, course) = drawn_course(layout, edit dice)
  day = day_on(volcano, course)
  for run in day.runs {
    expect shares_of(run, day.track) == plain_shares(run, day.track)
  }
}
