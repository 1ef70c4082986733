// What the player designs: a list of bends between the gate and the finish.
// Places are in meters from the crater, with x to the right and y toward the foot of the hill.
import json { Json }

pub const gate_y = 18
pub const finish_y = 156

// Each bend is at least this much further down the hill than the one before it.
pub const least_gap = 8

pub const narrowest = 4
pub const widest = 14
pub type Width = Int where narrowest <= it <= widest

// In degrees. A positive tilt leans into the bend, and a negative one leans out of it.
pub const least_tilt = -10
pub const most_tilt = 45
pub type Tilt = Int where least_tilt <= it <= most_tilt

pub type Across = Int where -60 <= it <= 60
pub type Down = Int where gate_y + least_gap <= it <= finish_y - least_gap

// The slope that may be carved fans out from the crater. This is half of its width.
pub fn reach(y: Size) -> Int { min(y * 3 / 4, 60) }

pub data Bend { x: Across, y: Down, width: Width = 8, tilt: Tilt = 20 } where x.abs() <= reach(y)
pub Bend is Json

// The bend that's nearest to a place, which may be off the slope.
pub fn bend_near(x: Int, y: Int) -> Bend {
  down = y.clamp(gate_y + least_gap, finish_y - least_gap)
  Bend { x: x.clamp(-reach(down), reach(down)), y: down }
}

pub type Course { pub readonly bends: List<Bend> }
  claim is_spaced(@bends)

pub Course is Json

// Any two bends are in order and at least 8 m apart, and not just those that are neighbors.
pub proof fn bends_keep_apart(course: Course, upper: Size, lower: Size) {
  require upper < lower < course.bends.size
  claim course.bends[upper].y + 8 <= course.bends[lower].y
}

fn is_spaced(bends: [Bend]) -> Bool {
  claim result == every i in 1..bends.size { bends[i - 1].y + least_gap <= bends[i].y }

  for i in 1..bends.size {
    if bends[i - 1].y + least_gap > bends[i].y { return false }
  }

  true
}

// Returns none if the bends are out of order or too close together.
pub fn Course.of(bends: [Bend]) -> Course? {
  claim if result is some(course) { course.bends == bends } else { not is_spaced(bends) }

  if is_spaced(bends) { Course { bends } } else { none }
}

// Returns the new bend's index, or none if there's no room for it.
pub fn Course.add(edit self, bend: Bend) -> Int? {
  claim if result is some(at) {
    @bends == (old @bends)[..at] + [bend] + (old @bends)[at..]
  } else {
    identical(self, old self)
  }

  claim (result is none) == any other in old @bends { other.y - 8 < bend.y < other.y + 8 }

  at = @bends.find_where(other => other.y > bend.y) else @bends.size
  if not (@highest_y(at - 1) <= bend.y <= @lowest_y(at)) { return none }
  @bends.insert(at, bend)
  at
}

// A bend halfway along the longest stretch that has none. It's none if there's no room anywhere.
pub fn Course.spare_bend(self) -> Bend? {
  claim if result is some(bend) {
    @has_room_at(bend.y)
  } else {
    every y: Down { not @has_room_at(y) }
  }

  var longest = 0
  for at in 1..=@bends.size {
    invariant every earlier in 0..at { @leeway(earlier) <= @leeway(longest) }

    if @leeway(at) > @leeway(longest) { longest = at }
  }

  if @leeway(longest) < 0 {
    prove every y: Down { not @has_room_at(y) } by {
      prove @leeway(@bends.find_where(other => other.y > y) else @bends.size) < 0
    }

    return none
  }

  (above, below) = (@bends.get(longest - 1)?.x else 0, @bends.get(longest)?.x else 0)
  bend_near((above + below) / 2, @highest_y(longest - 1) + @leeway(longest) / 2)
}

spec fn Course.has_room_at(self, y: Int) -> Bool {
  every other in @bends { (other.y - y).abs() >= 8 }
}

// How far a new bend at this index could move up and down. It's negative if none would fit.
fn Course.leeway(self, at: Size) -> Int { @lowest_y(at) - @highest_y(at - 1) }

pub fn Course.remove(edit self, index: Size) {
  require index < @bends.size
  claim @bends == (old @bends)[..index] + (old @bends)[index + 1..]

  _ = @bends.remove(index)
}

// Moves a bend as near to a place as the slope's edges and its neighbors allow.
pub fn Course.move(edit self, index: Size, x: Int, y: Int) {
  require index < @bends.size
  claim @bends.size == old @bends.size
  claim every i in 0..@bends.size { i == index or @bends[i] == (old @bends)[i] }
  claim @bends[index].width == (old @bends)[index].width
  claim @bends[index].tilt == (old @bends)[index].tilt

  // If the place is on the slope and there's room there, that's where it goes.
  claim if 26 <= y <= 148
      and -reach(y) <= x <= reach(y)
      and (index == 0 or @bends[index - 1].y + 8 <= y)
      and (index == @bends.size - 1 or y + 8 <= @bends[index + 1].y) {
    @bends[index].x == x and @bends[index].y == y
  }

  place = bend_near(x, y.clamp(@highest_y(index - 1), @lowest_y(index + 1)))
  @bends[index] = Bend { ..@bends[index], x: place.x, y: place.y }
}

pub fn Course.shape(edit self, index: Size, width: Width, tilt: Tilt) {
  require index < @bends.size
  claim is_reshaped(@bends, old @bends, index, width, tilt)

  @bends[index] = Bend { ..@bends[index], width, tilt }
}

// One bend has this width and tilt, and stays where it was. No other bend is changed.
pub spec fn is_reshaped(after: [Bend], before: [Bend], index: Int, width: Int, tilt: Int) -> Bool {
  after.size == before.size and every i, bend in after {
    was = before[i]
    if i == index {
      (bend.x, bend.y) == (was.x, was.y) and bend.width == width and bend.tilt == tilt
    } else {
      bend == was
    }
  }
}

// The highest that a bend may be, if it follows the bend at `above`.
fn Course.highest_y(self, above: Int) -> Int {
  least_gap + if above < 0 { gate_y } else { @bends[above].y }
}

// The lowest that a bend may be, if it comes before the bend at `below`.
fn Course.lowest_y(self, below: Size) -> Int {
  (if below < @bends.size { @bends[below].y } else { finish_y }) - least_gap
}

// A course from rows of x, y, width and tilt that are known to be valid.
pub fn laid_out(rows: [(Across, Down, Width, Tilt)]) -> Course {
  bends = rows.map(((x, y, width, tilt)) => Bend { x, y, width, tilt })
  Course.of(bends) else panic("the bends are too close together")
}
