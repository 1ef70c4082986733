// Where each place on a hill appears in the picture, which is seen from above its foot.
import ../rules/course { finish_y }
import ../rules/hill { Hill }
import ../rules/point { Point, ease, point }

pub const picture_width = 1000.0
pub const picture_height = 900.0

// The picture's units for each meter across the hill.
pub const scale = 7.4

// A meter toward the viewer looks this much shorter than a meter across.
pub const foreshortening = 0.22

pub const summit = Point { x: 500.0, y: 112.0 }
const finish_line = 852.0

// `rise` stretches the heights, so that every hill's finish is at the bottom of the picture.
pub type Camera { pub readonly hill: Hill, rise: F64 }

pub fn Camera.new(hill: Hill) -> Camera {
  room = (finish_line - summit.y) / scale - foreshortening * F64(finish_y)
  Camera { hill, rise: room / hill.drop(point(0, finish_y)) }
}

pub fn Camera.project(self, place: Point) -> Point {
  down = foreshortening * place.y + @rise * @hill.drop(place) + flank_drop(place)
  summit + Point { x: place.x, y: down } * scale
}

// The flanks, where nobody rides, are drawn steeper than they are to give the cone its outline.
fn flank_drop(place: Point) -> F64 {
  angle = place.x.abs().atan2(place.y)
  0.26 * max(place.length() - 16.0, 0.0) * ease((angle - 0.6) / 1.3)
}

// The place on the near side of the hill that's drawn at a spot.
pub fn Camera.place_under(self, spot: Point) -> Point {
  x = (spot.x - summit.x) / scale
  var above = 0.0, below = 256.0
  for _ in 0..20 {
    y = (above + below) / 2.0
    if @project(Point { x, y }).y < spot.y { above = y } else { below = y }
  }

  Point { x, y: above }
}
