// The volcano itself, as rings of flat facets.
import browser
import math { pi }
import ../rules/course { reach }
import ../rules/hill { cone_stretch, crater_radius }
import ../rules/point { Point, ease }
import ./camera { Camera, foreshortening, picture_height, picture_width, scale, summit }
import ./color { Color, rgb }
import ./light { Light }
import ./shapes { Pen, at_angle, glow, line, oval, polygon, scatter, tile }

const ring_count = 30
const spoke_count = 44

// The rings go this far round from the front, in each direction. The rest is behind the hill.
const widest_angle = 0.72 * pi

const scrub = rgb(0x6f8a4a)

pub fn draw(pen: Pen, camera: Camera, light: Light, cinders: Color) {
  // Working in from each side puts the nearer facets on top.
  for spoke in reverse 0..spoke_count {
    for ring in 0..ring_count {
      draw_facets(pen, camera, light, cinders, ring, spoke)
      draw_facets(pen, camera, light, cinders, ring, -spoke - 1)
    }
  }

  draw_crater(pen, light, cinders)
  draw_contours(pen, camera)
  draw_trees(pen, camera, light)
}

fn on_ring(angle: F64, radius: F64) -> Point {
  round = at_angle(angle, radius)
  Point { x: round.x * cone_stretch, y: round.y }
}

fn corner(ring: Int, spoke: Int) -> Point {
  jitter = if ring == 0 { 0.0 } else { 0.7 }
  out = F64(ring) + jitter * (scatter(ring, spoke) - 0.5)
  around = F64(spoke) + jitter * (scatter(spoke, ring + 50) - 0.5)
  on_ring(around / F64(spoke_count) * widest_angle, crater_radius + out * (3.6 + 0.085 * out))
}

fn draw_facets(pen: Pen, camera: Camera, light: Light, cinders: Color, ring: Int, spoke: Int) {
  (upper, lower) = (corner(ring, spoke), corner(ring + 1, spoke + 1))
  for half, third in [corner(ring + 1, spoke), corner(ring, spoke + 1)] {
    spots = [upper, lower, third].map(place => camera.project(place))
    if is_out_of_frame(spots) { continue }

    middle = (upper + lower + third) * (1.0 / 3.0)
    grain = scatter(ring * 2 + half, spoke) - 0.5
    gully = scatter((spoke + ring / 5 + 100) / 2, 7) - 0.5
    sunlight = facing_sun(camera, light, middle) + 0.09 * grain + 0.13 * gully
    color =
      ground_color(cinders, middle, grain).lit_by(light.shade.toward(light.sunshine, sunlight))
    tile(pen, spots, color.css())
  }
}

fn is_out_of_frame(spots: [Point]) -> Bool {
  spots.all(spot => spot.x < 0.0 or spot.x > picture_width)
    or spots.all(spot => spot.y > picture_height)
}

// How squarely the sun falls on a place, from about 0 to 1.
fn facing_sun(camera: Camera, light: Light, place: Point) -> F64 {
  here = camera.hill.drop(place)
  rightward = camera.hill.drop(place + Point { x: 1.0 }) - here
  forward = camera.hill.drop(place + Point { y: 1.0 }) - here
  0.84 + 0.7 * light.side * rightward - 0.5 * forward.abs()
}

// The cinders are scorched near the crater, and scrub grows outside the sledding slope.
fn ground_color(cinders: Color, place: Point, grain: F64) -> Color {
  scorched = cinders.toward(rgb(0x4a2c30), 0.75 * ease(1.0 - (place.length() - 14.0) / 34.0))
  scorched.toward(scrub, 0.85 * ease(wildness(place) + 0.7 * grain))
}

// This passes 1 well outside the slope that may be carved, and is below 0 on it.
fn wildness(place: Point) -> F64 {
  beside = place.x.abs() - F64(reach(place.y.to_int_clamped(0, 200))) * 0.8
  max(min(beside / 14.0, (place.length() - 70.0) / 30.0), (place.y - 150.0) / 14.0)
}

fn draw_crater(pen: Pen, light: Light, cinders: Color) {
  (across, down) = (crater_radius * cone_stretch * scale, crater_radius * foreshortening * scale)
  oval(pen, summit, across + 1.0, down + 1.0, cinders.lit_by(light.sunshine).css())
  oval(pen, summit, across - 5.0, down - 3.0, "#35191f")
  oval(pen, summit + Point { y: 7.0 }, across * 0.72, down * 0.56, "#d9421c")
  oval(pen, summit + Point { y: 9.0 }, across * 0.5, down * 0.36, "#ffae3d")
  glow(pen, summit, 95.0, rgb(0xff7a2e), 0.35)
}

// There's a line for each 5 m of height, which shows which way is downhill and where it's flat.
fn draw_contours(pen: Pen, camera: Camera) {
  var next_drop = 5.0
  for quarter_meter in 0..800 {
    radius = F64(quarter_meter) / 4.0
    if camera.hill.drop(Point { y: radius }) < next_drop { continue }
    next_drop += 5.0
    spots =
      List.filled_by(61, i => camera.project(on_ring((F64(i) / 60.0 - 0.5) * 0.7 * pi, radius)))
    line(pen, spots, "rgb(255 236 214 / 0.13)", 1.2)
  }
}

fn draw_trees(pen: Pen, camera: Camera, light: Light) {
  places = List.filled_by(700, i => Point { x: 140.0 * (scatter(i, 1) - 0.5), y: F64(i) / 4.0 })
  for i, place in places {
    if wildness(place) < 0.75 or place.x.abs() < 14.0 { continue }
    (foot, size) = (camera.project(place), 7.0 + 6.0 * scatter(i, 2))
    tip = foot - Point { y: 2.8 * size }
    oval(
      pen,
      foot - Point { x: light.side * size },
      1.4 * size,
      0.35 * size,
      "rgb(20 14 30 / 0.25)",
    )
    for (side, lit) in [(light.side, light.sunshine), (-light.side, light.shade)] {
      polygon(
        pen,
        [foot, tip, foot + Point { x: side * size, y: -2.0 }],
        rgb(0x47703f).lit_by(lit).css(),
      )
    }
  }
}
