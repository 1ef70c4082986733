// A place or a direction in the plane.
pub data Point { x: F64 = 0.0, y: F64 = 0.0 }
pub Point is vector

pub fn point(x: Int, y: Int) -> Point { Point { x: F64(x), y: F64(y) } }

pub fn Point.length(self) -> F64 { (@x * @x + @y * @y).sqrt() }
pub fn Point.distance_to(self, other: Point) -> F64 { (other - self).length() }
pub fn Point.dot(self, other: Point) -> F64 { @x * other.x + @y * other.y }
pub fn Point.unit(self) -> Point { self * (1.0 / @length()) }
pub fn Point.toward(self, other: Point, share: F64) -> Point { self + (other - self) * share }

// A quarter turn from this direction. From straight down the hill, that's to the viewer's right.
pub fn Point.sideways(self) -> Point { Point { x: @y, y: -@x } }

pub fn mix(from: F64, to: F64, share: F64) -> F64 { from + (to - from) * share }

// Eases from 0 to 1 as `share` does, and stays there beyond the ends.
pub fn ease(share: F64) -> F64 {
  t = share.clamp(0.0, 1.0)
  t * t * (3.0 - 2.0 * t)
}
