const ada = Rider { name: "Ada", weight: 60, nerve: 40, sight: 20, habit: :steady, skill: 50 }
const hairpin = Curve { radius: 100 }

fn after_straight(meters: Size, curve: Curve) -> List<Curve> {
  List.filled(meters, Curve { radius: straight }) + [curve]
}

test "a nerve of 40 takes a flat bend of 10 m at up to 6.3 m/s" {
  expect not should_brake(ada, 63, [hairpin])
  expect should_brake(ada, 64, [hairpin])
}

test "a bank gives courage, and a bend that leans out takes it away" {
  expect not should_brake(ada, 77, [Curve { ..hairpin, lean: 50 }])
  expect should_brake(ada, 78, [Curve { ..hairpin, lean: 50 }])
  expect should_brake(ada, 60, [Curve { ..hairpin, lean: -20 }])
}

test "at 10 m/s, a steady rider starts to brake within 15 m of the bend, and a late one within 7" {
  expect not should_brake(ada, 100, after_straight(15, hairpin))
  expect should_brake(ada, 100, after_straight(14, hairpin))

  late = Rider { ..ada, habit: :late }
  expect not should_brake(late, 100, after_straight(7, hairpin))
  expect should_brake(late, 100, after_straight(6, hairpin))
}

test "a bend is ignored until it comes into sight" {
  expect not should_brake(ada, 200, after_straight(21, hairpin))
  expect should_brake(ada, 200, after_straight(20, hairpin))
}

test "steam hides a bend until it's 4 m away" {
  hidden = Curve { ..hairpin, is_in_steam: true }
  expect not should_brake(ada, 200, after_straight(5, hidden))
  expect should_brake(ada, 200, after_straight(4, hidden))
}

test "one meter of steam hides a clear bend behind it, until that meter is 4 m away" {
  (steamy_meter, is_seen) = each((0, true), (4, true), (5, false), (9, false), (11, true))
  var ahead = after_straight(10, hairpin) + [Curve { radius: straight }]
  ahead[steamy_meter].is_in_steam = true
  expect should_brake(ada, 200, ahead) == is_seen
}

test "nerve limits speed on a straight too" {
  expect not should_brake(ada, 219, [Curve { radius: straight }])
  expect should_brake(ada, 220, [Curve { radius: straight }])
}
