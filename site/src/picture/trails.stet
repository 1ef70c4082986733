// What a day leaves on the hill: packed ground, each rider's line, and where each run went wrong.
import browser
import ../rules/day { Day }
import ../rules/ground { Ground, friction_after, glazed_friction, loose_friction }
import ../rules/point { Point, point }
import ../rules/run { Run, thrill_at }
import ../rules/sled { ticks_per_second }
import ../rules/track { Track }
import ./camera { Camera, picture_height, picture_width }
import ./color { Color, rgb }
import ./hours { color_of }
import ./labels { draw_tag, tag_height, unit }
import ./shapes { Pen, dashed_line, disc, line, polygon }

// In the picture's units: the room that a mishap's mark needs, and the way from it to its tag.
const mark_margin = 18.0
const tag_gap = 48.0

// A line that earns this much thrill in a second is halfway to its brightest.
const half_bright_rate = 8.0

// Each packed cell is paler the faster it has become.
pub fn draw_ground(pen: Pen, camera: Camera, ground: Ground, opacity: F64) {
  for cell, load in ground.loads {
    glaze = F64(loose_friction - friction_after(load)) / F64(loose_friction - glazed_friction)
    corners = [(-0.5, -0.5), (0.5, -0.5), (0.5, 0.5), (-0.5, 0.5)].map(((x, y)) => {
      camera.project(point(cell.x, cell.y) + Point { x, y })
    })

    polygon(pen, corners, rgb(0x4a4f78).toward(rgb(0xf2fbff), 1.25 * glaze).css(opacity: opacity))
  }
}

// The line that a rider has taken, up to a tick.
pub fn draw_line(pen: Pen, camera: Camera, run: Run, last_tick: Size, color: Str, width: F64) {
  spots =
    List.filled_by(last_tick / 4 + 2, i => camera.project(run.trail[min(4 * i, last_tick)].place))
  line(pen, spots, color, width)
}

// One rider's line, with all the rest dimmed. It has a white bead wherever they braked.
pub fn draw_spotlight(pen: Pen, camera: Camera, run: Run, color: Str) {
  pen.global_composite_operation = :destination_out
  pen.fill_style = "rgb(0 0 0 / 0.75)"
  pen.fill_rect(0, 0, picture_width, picture_height)
  pen.global_composite_operation = :source_over

  draw_line(pen, camera, run, run.trail.size - 1, color, 4.5)
  for tick, sled in run.trail {
    if sled.is_braking and tick % 3 == 0 { disc(pen, camera.project(sled.place), 3.4, "#ffffff") }
  }
}

// One rider's line. It's gray, and glows at each tick that earned some thrill.
pub fn draw_thrill(pen: Pen, camera: Camera, track: Track, run: Run) {
  spots = run.trail.map(sled => camera.project(sled.place))
  line(pen, spots, "#17110f", 11.0)
  line(pen, spots, "#625c68", 7.0)
  for tick in 1..spots.size {
    rate = thrill_at(run.trail[tick], track) * F64(ticks_per_second)
    if rate > 0.0 { line(pen, spots[tick - 1..=tick], glow_at(rate).css(), 7.0) }
  }
}

// It runs from red through orange toward white, as the legend's ramp does. It never gets there, so
// a faster rate is always brighter.
fn glow_at(rate: F64) -> Color {
  heat = rate / (rate + half_bright_rate)
  rgb(0xd2483c).toward(rgb(0xffb028), 2.0 * heat).toward(rgb(0xfffff0), 2.0 * heat - 1.0)
}

// Marks each stall and spill among the riders at these positions in the queue.
pub fn draw_mishaps(pen: Pen, camera: Camera, day: Day, positions: [Int]) {
  marks = marks_for(camera, day, positions, tag_height(pen) + 2.0)
  for mark in marks {
    (run, color) = (day.runs[mark.position], color_of(mark.position))
    mishap = if run.outcome == :stalled { "stalled" } else { "spilled" }
    line(pen, [mark.spot, mark.anchor], "rgb(23 17 15 / 0.6)", 1.5)
    draw_tag(pen, "{run.rider.name} {mishap}", mark.anchor, mark.side, color)
  }

  // The marks go on last, so that no tag covers one.
  for mark in marks {
    (run, color) = (day.runs[mark.position], color_of(mark.position))
    if run.outcome == :stalled {
      draw_stall(pen, mark.spot, color)
    } else {
      dashed_line(pen, [camera.project(run.last().place), mark.spot], color, 2.0, 2.0, 5.0)
      draw_spill(pen, mark.spot, color)
    }
  }
}

// Where a mishap is shown. Its tag reaches from `anchor`, toward the right if `side` is 1.
type Mark { position: Int, spot: Point, anchor: Point, side: F64 }

// `spacing` is the height of a row of tags.
fn marks_for(camera: Camera, day: Day, positions: [Int], spacing: F64) -> List<Mark> {
  tag_width = 6.0 * spacing
  var marks = List<Mark>()
  for position in positions.sorted_by(i => day.runs[i].last().place.y.to_int_clamped()) {
    run = day.runs[position]
    if run.outcome == :finished { continue }
    spot = resting_spot(camera, day.track, run)

    // A tag points away from the middle of the hill, if it fits there.
    outward = if run.last().place.x < 0.0 { -1.0 } else { 1.0 }
    side = if 0.0 < spot.x + outward * tag_width < picture_width { outward } else { -outward }
    marks.push(Mark { position, spot, anchor: spot + Point { x: tag_gap * side }, side })
  }

  // Each tag moves down until it's under those near it.
  for i in 0..marks.size {
    for above in 0..i {
      if marks[i].is_in_line_with(marks[above], tag_width) {
        marks[i].anchor.y = max(marks[i].anchor.y, marks[above].anchor.y + spacing)
      }
    }
  }

  // Then any stack that has passed the foot of the picture is pushed back up.
  for i in reverse 0..marks.size {
    marks[i].anchor.y = min(marks[i].anchor.y, picture_height - spacing)
    for below in i + 1..marks.size {
      if marks[i].is_in_line_with(marks[below], tag_width) {
        marks[i].anchor.y = min(marks[i].anchor.y, marks[below].anchor.y - spacing)
      }
    }
  }

  marks
}

// Whether the two tags could overlap if they were in the same row.
fn Mark.is_in_line_with(self, other: Mark, tag_width: F64) -> Bool {
  apart = @anchor.x - other.anchor.x + (@side - other.side) * tag_width / 2.0
  apart.abs() < tag_width + tag_gap
}

// A rider who leaves the course tumbles on a little way, and out from its edge, but stays in view.
pub fn resting_spot(camera: Camera, track: Track, run: Run) -> Point {
  last = run.last()
  heading = track.stations[track.meter_at(last.along)].heading
  tumble = if run.went_off_an_edge() {
    heading * (0.4 * last.speed) + heading.sideways() * (3.5 * last.offset.sign())
  } else {
    Point {}
  }

  spot = camera.project(last.place + tumble)
  Point {
    x: spot.x.clamp(mark_margin, picture_width - mark_margin),
    y: spot.y.clamp(mark_margin, picture_height - mark_margin),
  }
}

fn draw_stall(pen: Pen, spot: Point, color: Str) {
  disc(pen, spot, 7.0 * unit(pen), color)
  for x in [-2.0, 2.0] {
    bar = [Point { x, y: -2.6 }, Point { x, y: 2.6 }]
    line(pen, bar.map(end => spot + end * unit(pen)), "#17110f", 2.0 * unit(pen))
  }
}

fn draw_spill(pen: Pen, spot: Point, color: Str) {
  for (ink, width) in [("#17110f", 6.0), (color, 3.0)] {
    for y in [-4.5, 4.5] {
      arm = Point { x: 4.5, y } * unit(pen)
      line(pen, [spot - arm, spot + arm], ink, width * unit(pen))
    }
  }
}
