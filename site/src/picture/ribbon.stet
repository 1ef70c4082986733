// The carved course: its bed, the banks along its edges, the gate and the finish.
import browser
import ../rules/point { Point }
import ../rules/track { Station, Track }
import ./camera { Camera }
import ./color { rgb }
import ./shapes { Pen, line, polygon, tile }

const bed = rgb(0x2e262d)
const high_bed = rgb(0x574850)

// The bed is shaded in this many strips from one edge to the other.
const strips = 4

pub fn draw(pen: Pen, camera: Camera, track: Track) {
  for meter in 1..track.stations.size {
    draw_bank(pen, camera, track.stations[meter - 1], track.stations[meter], meter)
  }

  for meter in 1..track.stations.size {
    draw_bed(pen, camera, track.stations[meter - 1], track.stations[meter])
  }

  for side in [-1.0, 1.0] {
    line(pen, edge(camera, track.stations, side), "#e9d8c4", 1.5)
  }

  draw_finish(pen, camera, track.stations[track.stations.size - 1])
  draw_gate(pen, camera, track.stations[0])
}

// `side` is from -1 at one edge to 1 at the other.
fn spot_across(camera: Camera, station: Station, side: F64) -> Point {
  camera.project(station.beside(side * station.half_width))
}

pub fn edge(camera: Camera, stations: [Station], side: F64) -> List<Point> {
  stations.map(station => spot_across(camera, station, side))
}

fn draw_bed(pen: Pen, camera: Camera, from: Station, to: Station) {
  for strip in 0..strips {
    left = 2.0 * F64(strip) / F64(strips) - 1.0
    right = left + 2.0 / F64(strips)
    height = -from.tilt.tan() * (left + right) / 2.0
    corners = edge(camera, [from, to], left) + edge(camera, [to, from], right)
    tile(pen, corners, bed.toward(high_bed, 0.25 + 1.5 * height).css())
  }
}

// A striped wall on the high side, which is thicker where the tilt is steeper.
fn draw_bank(pen: Pen, camera: Camera, from: Station, to: Station, meter: Int) {
  if from.tilt.abs() < 0.02 { return }
  side = -from.tilt.sign()
  crest = [to, from].map(station => {
    camera.project(station.beside(side * (station.half_width + 4.2 * station.tilt.abs())))
  })

  color = if meter / 3 % 2 == 0 { "#f6e9d7" } else { "#1f8a8f" }
  tile(pen, edge(camera, [from, to], side) + crest, color)
}

fn draw_gate(pen: Pen, camera: Camera, station: Station) {
  (left, right) = (spot_across(camera, station, -1.1), spot_across(camera, station, 1.1))
  up = Point { y: -20.0 }
  line(pen, [left, right], "#f6e9d7", 4.0)
  line(pen, [left, left + up], "#f6e9d7", 2.5)
  line(pen, [right, right + up], "#f6e9d7", 2.5)
  for foot in [left, right] {
    top = foot + up
    polygon(pen, [top, top + Point { x: 13.0, y: 4.0 }, top + Point { y: 9.0 }], "#35c9c2")
  }
}

fn draw_finish(pen: Pen, camera: Camera, station: Station) {
  (left, right) = (spot_across(camera, station, -1.0), spot_across(camera, station, 1.0))
  square = (right.x - left.x) / 10.0
  for row in 0..2 {
    for column in 0..10 {
      pen.fill_style = if (row + column) % 2 == 0 { "#f6e9d7" } else { "#1b1519" }
      pen.fill_rect(left.x + F64(column) * square, left.y + F64(row) * square, square, square)
    }
  }
}
