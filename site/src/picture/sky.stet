// What's behind the volcano: the sky, the sun, the sea and far islands.
import browser
import ../rules/point { Point }
import ./camera { picture_height, picture_width }
import ./light { Light }
import ./shapes { Pen, disc, glow, line, polygon, scatter }

const horizon = 300.0

pub fn draw(pen: Pen, light: Light) {
  air = pen.create_linear_gradient(0, 0, 0, horizon)
  air.add_color_stop(0, light.zenith.css())
  air.add_color_stop(1, light.horizon.css())
  pen.fill_style = air
  pen.fill_rect(0, 0, picture_width, horizon + 1.0)

  glow(pen, light.sun, 190.0, light.sunshine, 0.7)
  disc(pen, light.sun, 25.0, "#fffaf0")
  for (x, y, length) in [(215.0, 70.0, 120.0), (40.0, 175.0, 150.0), (730.0, 95.0, 170.0)] {
    draw_cloud(pen, light, Point { x, y }, length)
  }

  for (x, height) in [(55.0, 34.0), (130.0, 18.0), (850.0, 14.0), (975.0, 28.0)] {
    draw_island(pen, light, x, height)
  }

  draw_sea(pen, light)
}

fn draw_cloud(pen: Pen, light: Light, start: Point, length: F64) {
  color = light.sunshine.css(opacity: 0.3)
  line(pen, [start, start + Point { x: length }], color, 12.0)
  lower = start + Point { x: length * 0.35, y: 13.0 }
  line(pen, [lower, lower + Point { x: length * 0.85 }], color, 8.0)
}

fn draw_island(pen: Pen, light: Light, x: F64, height: F64) {
  outline = [(-2.6, 0.0), (-0.3, 1.0), (0.3, 0.95), (2.8, 0.0)]
  spots = outline.map(((across, up)) => Point { x: x + across * height, y: horizon - up * height })
  polygon(pen, spots, light.shade.toward(light.horizon, 0.45).css())
}

fn draw_sea(pen: Pen, light: Light) {
  water = pen.create_linear_gradient(0, horizon, 0, horizon + 110.0)
  water.add_color_stop(0, light.sea.toward(light.horizon, 0.45).css())
  water.add_color_stop(1, light.sea.css())
  pen.fill_style = water
  pen.fill_rect(0, horizon, picture_width, picture_height - horizon)

  for ripple in 0..14 {
    middle = Point {
      x: light.sun.x + (scatter(ripple) - 0.5) * 60.0,
      y: horizon + 4.0 + 6.0 * F64(ripple),
    }

    half = Point { x: 8.0 + 22.0 * scatter(ripple, 1) }
    line(pen, [middle - half, middle + half], light.sunshine.css(opacity: 0.5), 1.5)
  }
}
