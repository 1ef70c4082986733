// The riders who are on foot: those who wait at the gate, and those who've reached the bottom.
import ../rules/course { finish_y, gate_y }
import ../rules/point { Point }
import ../rules/rider { Rider }
import ./camera { Camera }
import ./shapes { Pen, disc, line, oval }

pub fn draw_waiting(pen: Pen, camera: Camera, rider: Rider, ahead: Int, color: Str) {
  place = Point { x: -5.6 - 2.1 * F64(ahead), y: F64(gate_y) + 1.5 - 0.35 * F64(ahead) }
  draw_figure(pen, camera.project(place), rider, color, is_cheering: false)
}

pub fn draw_finisher(pen: Pen, camera: Camera, rider: Rider, ahead: Int, color: Str) {
  side = if ahead % 2 == 0 { 1.0 } else { -1.0 }
  place = Point { x: side * (8.0 + 3.0 * F64(ahead / 2)), y: F64(finish_y) + 5.0 }
  draw_figure(pen, camera.project(place), rider, color, is_cheering: true)
}

fn draw_figure(pen: Pen, feet: Point, rider: Rider, color: Str, is_cheering: Bool) {
  (height, girth) = (11.0 + F64(rider.weight) / 14.0, 4.0 + F64(rider.weight) / 17.0)
  hips = feet - Point { y: 0.45 * height }
  shoulders = feet - Point { y: 0.85 * height }
  oval(pen, feet, girth, 2.2, "rgb(0 0 0 / 0.3)")
  for side in [-1.0, 1.0] {
    line(pen, [hips, feet + Point { x: 2.2 * side }], "#241d2b", 3.0)
    hand = Point { x: side * (girth / 2.0 + 4.0), y: -9.0 }
    if is_cheering { line(pen, [shoulders, shoulders + hand], color, 2.5) }
  }

  line(pen, [hips, shoulders], color, girth)
  disc(pen, shoulders - Point { y: girth / 2.0 + 2.5 }, 3.6, "#ffffff")
}
