// Name tags, which stay the same size on the screen however small the picture is.
import browser
import ../rules/point { Point }
import ./camera { picture_width }
import ./shapes { Pen }

// How many of the picture's units make a comfortable pixel.
pub fn unit(pen: Pen) -> F64 {
  (picture_width / F64(max(pen.canvas.client_width, 1))).clamp(1.15, 2.2)
}

pub fn tag_height(pen: Pen) -> F64 { 17.0 * unit(pen) }

// The tag reaches from `anchor` toward the right if `side` is 1, or the left if it's -1.
pub fn draw_tag(pen: Pen, text: Str, anchor: Point, side: F64, color: Str) {
  pen.font = "600 {11.5 * unit(pen)}px system-ui, sans-serif"
  (width, height) = (pen.measure_text(text).width + 12.0 * unit(pen), tag_height(pen))
  left = (anchor.x + width * (side - 1.0) / 2.0).clamp(2.0, max(picture_width - width - 2.0, 2.0))

  pen.begin_path()
  pen.round_rect(left, anchor.y - height / 2.0, width, height, height / 2.0)
  pen.fill_style = "rgb(23 17 15 / 0.82)"
  pen.fill()

  pen.text_align = :center
  pen.text_baseline = :middle
  pen.fill_style = color
  pen.fill_text(text, left + width / 2.0, anchor.y + 0.5)
}
