// The people who queue at the top of the hill.

pub type Kilograms = Int where 20 <= it <= 200

// The sideways pull that a rider will accept on a flat bend, as a percentage of their weight.
pub type Nerve = Int where 1 <= it <= 200

// How many meters of the course a rider looks ahead.
pub type Sight = Int where 0 <= it <= 60

// An acceleration, as a percentage of gravity.
pub type Pull = Int where 0 <= it <= 100

pub type Role = beginner | regular | daredevil

// A rider counts on slowing down at the `planned` rate, so one who plans on more starts later.
// `force` is what their heels give on loose cinders.
pub table Habit | label: Str        | planned: Pull | force: Pull {
  early         | "brakes early"    | 8             | 45
  steady        | "brakes steadily" | 20            | 45
  late          | "brakes late"     | 45            | 55
}

pub data Rider {
  name: Text,
  role: Role = :regular,
  weight: Kilograms,
  nerve: Nerve,
  sight: Sight,
  habit: Habit,
  // How much sideways pull they can steer against before they skid.
  skill: Pull,
  // Where they like to ride, from -100 at one edge of the course to 100 at the other.
  line: Int = 0,
}

// The starting order. One beginner meets the course at its slowest, and the other near its fastest.
table Guest | name_tag: Str | role: Role | weight: Kilograms | nerve: Nerve | sight: Sight
    | habit: Habit | skill: Pull | line: Int {
  pip   | "Pip"   | :beginner  | 38  | 28  | 14 | :early  | 30 | 0
  hana  | "Hana"  | :regular   | 61  | 45  | 30 | :steady | 52 | 12
  oskar | "Oskar" | :regular   | 92  | 40  | 26 | :early  | 48 | -12
  nell  | "Nell"  | :regular   | 55  | 60  | 24 | :late   | 55 | 5
  dev   | "Dev"   | :regular   | 74  | 52  | 34 | :steady | 54 | -18
  greta | "Greta" | :regular   | 98  | 68  | 28 | :steady | 56 | 18
  kofi  | "Kofi"  | :regular   | 81  | 75  | 22 | :late   | 58 | -6
  yuki  | "Yuki"  | :regular   | 52  | 88  | 36 | :late   | 64 | 8
  mo    | "Mo"    | :beginner  | 47  | 24  | 12 | :early  | 30 | 0
  bruno | "Bruno" | :daredevil | 128 | 125 | 30 | :late   | 60 | 0
}

pub const queue: List<Rider> = Guest.all.map(guest => Rider {
  name: guest.name_tag,
  role: guest.role,
  weight: guest.weight,
  nerve: guest.nerve,
  sight: guest.sight,
  habit: guest.habit,
  skill: guest.skill,
  line: guest.line,
})

pub const daredevil_position = Int(Guest.bruno)

pub table temperament(nerve: Nerve) -> Str {
  1..=34  => "timid"
  35..=54 => "careful"
  55..=79 => "keen"
  80..=99 => "bold"
  else    => "fearless"
}
