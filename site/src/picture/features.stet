// Boulders, lava and steam. Each is drawn over just the ground that it covers in the rules.
import math { tau }
import ../rules/hill { Patch }
import ../rules/point { Point }
import ./camera { Camera, scale }
import ./color { rgb }
import ./shapes { Pen, at_angle, glow, polygon, scatter, tile }

pub fn draw(pen: Pen, camera: Camera) {
  for seed, patch in camera.hill.patches {
    match patch.feature {
      :boulder => draw_boulder(pen, camera, patch, seed)
      :lava => draw_lava(pen, camera, patch, seed)
      :steam => draw_steam(pen, camera, patch, seed)
    }
  }
}

// A slightly ragged ring round a patch, at `share` of its radius.
fn outline(camera: Camera, patch: Patch, share: F64, corners: Size, seed: Int) -> List<Point> {
  List.filled_by(corners, i => {
    radius = patch.radius * share + 0.8 * (scatter(i, seed) - 0.5)
    camera.project(patch.center + at_angle(tau * F64(i) / F64(corners), radius))
  })
}

fn draw_boulder(pen: Pen, camera: Camera, patch: Patch, seed: Int) {
  polygon(pen, outline(camera, patch, 1.12, 12, seed), "rgb(25 12 18 / 0.35)")
  base = outline(camera, patch, 1.0, 8, seed)
  top = outline(camera, patch, 0.55, 8, seed + 9)
    .map(spot => spot - Point { y: 2.6 * patch.radius })
  for side in [4, 3, 5, 2, 6, 1, 7, 0] {
    next = (side + 1) % 8
    color = rgb(0x3f3a48).toward(rgb(0x8a8290), 0.45 - 0.4 * (tau * F64(side) / 8.0).sin())
    tile(pen, [base[side], base[next], top[next], top[side]], color.css())
  }

  tile(pen, top, "#a39aa3")
}

// A pool of lava has plates of crust afloat on it.
fn draw_lava(pen: Pen, camera: Camera, patch: Patch, seed: Int) {
  middle = camera.project(patch.center)
  glow(pen, middle, 1.7 * patch.radius * scale, rgb(0xff5a14), 0.6)
  polygon(pen, outline(camera, patch, 1.0, 18, seed), "#ff4d12")
  glow(pen, middle, 0.85 * patch.radius * scale, rgb(0xffe27a), 1.0)
  for plate in 4..18 {
    center =
      patch.center + at_angle(2.4 * F64(plate + seed), 0.21 * patch.radius * F64(plate).sqrt())
    share = 0.08 + 0.009 * F64(plate) + 0.06 * scatter(plate, seed)
    polygon(
      pen,
      outline(camera, Patch { ..patch, center }, share, 5, plate),
      "rgb(58 20 20 / 0.88)",
    )
  }
}

fn draw_steam(pen: Pen, camera: Camera, patch: Patch, seed: Int) {
  for puff in 0..32 {
    place = patch.center + at_angle(2.4 * F64(puff + seed), patch.radius * 0.15 * F64(puff).sqrt())
    glow(pen, camera.project(place), 0.36 * patch.radius * scale, rgb(0xf4f6fa), 0.27)
  }
}
