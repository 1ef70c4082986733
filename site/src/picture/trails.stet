// What a day leaves on the hill: packed ground, each rider's line, and where each run went wrong.
import browser
import ../rules/day { Day }
import ../rules/ground { Ground, friction_after, glazed_friction, loose_friction }
import ../rules/point { Point, point }
import ../rules/run { Run }
import ../rules/track { Track }
import ./camera { Camera, picture_height, picture_width }
import ./color { rgb }
import ./hours { color_of }
import ./labels { draw_tag, tag_height, unit }
import ./shapes { Pen, dashed_line, disc, line, polygon }

// Each packed cell is paler the faster it has become.
pub fn draw_ground(pen: Pen, camera: Camera, ground: Ground, opacity: F64) {
  for cell, load in ground.loads {
    glaze = F64(loose_friction - friction_after(load)) / F64(loose_friction - glazed_friction)
    corners = [(-0.5, -0.5), (0.5, -0.5), (0.5, 0.5), (-0.5, 0.5)].map(((x, y)) => {
      camera.project(point(cell.x, cell.y) + Point { x, y })
    })

    polygon(pen, corners, rgb(0x4a4f78).toward(rgb(0xf2fbff), 1.25 * glaze).css(opacity: opacity))
  }
}

// The line that a rider has taken, up to a tick.
pub fn draw_line(pen: Pen, camera: Camera, run: Run, last_tick: Size, color: Str, width: F64) {
  spots =
    List.filled_by(last_tick / 4 + 2, i => camera.project(run.trail[min(4 * i, last_tick)].place))
  line(pen, spots, color, width)
}

// One rider's line, with all the rest dimmed. It has a white bead wherever they braked.
pub fn draw_spotlight(pen: Pen, camera: Camera, run: Run, color: Str) {
  pen.global_composite_operation = :destination_out
  pen.fill_style = "rgb(0 0 0 / 0.75)"
  pen.fill_rect(0, 0, picture_width, picture_height)
  pen.global_composite_operation = :source_over

  draw_line(pen, camera, run, run.trail.size - 1, color, 4.5)
  for tick, sled in run.trail {
    if sled.is_braking and tick % 3 == 0 { disc(pen, camera.project(sled.place), 3.4, "#ffffff") }
  }
}

// Marks each stall and spill among the riders at these positions in the queue.
pub fn draw_mishaps(pen: Pen, camera: Camera, day: Day, positions: [Int]) {
  for mark in marks_for(camera, day, positions, tag_height(pen) + 2.0) {
    Mark { position, spot, anchor, side } = mark
    (run, color) = (day.runs[position], color_of(position))
    line(pen, [spot, anchor], "rgb(23 17 15 / 0.6)", 1.5)
    if run.outcome == :stalled {
      draw_stall(pen, spot, color)
      draw_tag(pen, "{run.rider.name} stalled", anchor, side, color)
    } else {
      dashed_line(pen, [camera.project(run.last().place), spot], color, 2.0, 2.0, 5.0)
      draw_spill(pen, spot, color)
      draw_tag(pen, "{run.rider.name} spilled", anchor, side, color)
    }
  }
}

// Where a mishap is shown. Its tag reaches from `anchor`, toward the right if `side` is 1.
type Mark { position: Int, spot: Point, anchor: Point, side: F64 }

// `spacing` is the height of a row of tags.
fn marks_for(camera: Camera, day: Day, positions: [Int], spacing: F64) -> List<Mark> {
  var marks = List<Mark>()
  for position in positions.sorted_by(i => day.runs[i].last().place.y.to_int_clamped()) {
    run = day.runs[position]
    if run.outcome == :finished { continue }
    spot = resting_spot(camera, day.track, run)
    side = if run.last().place.x < 0.0 { -1.0 } else { 1.0 }
    anchor = clear_of(marks.map(it => it.anchor), spot + Point { x: 48.0 * side }, spacing)
    marks.push(Mark { position, spot, anchor, side })
  }

  marks
}

// A rider who leaves the course tumbles on a little way, and out from its edge.
pub fn resting_spot(camera: Camera, track: Track, run: Run) -> Point {
  last = run.last()
  if run.outcome is not (:spilled(:flew_off) | :spilled(:slid_in)) {
    return camera.project(last.place)
  }

  heading = track.stations[track.meter_at(last.along)].heading
  tumble = heading * (0.4 * last.speed) + heading.sideways() * (3.5 * last.offset.sign())
  camera.project(last.place + tumble)
}

// Moves a tag down until it's under those near it.
fn clear_of(taken: [Point], wanted: Point, spacing: F64) -> Point {
  var y = wanted.y
  for other in taken {
    if (other.x - wanted.x).abs() < 7.0 * spacing { y = max(y, other.y + spacing) }
  }

  Point { ..wanted, y }
}

fn draw_stall(pen: Pen, spot: Point, color: Str) {
  disc(pen, spot, 7.0 * unit(pen), color)
  for x in [-2.0, 2.0] {
    bar = [Point { x, y: -2.6 }, Point { x, y: 2.6 }]
    line(pen, bar.map(end => spot + end * unit(pen)), "#17110f", 2.0 * unit(pen))
  }
}

fn draw_spill(pen: Pen, spot: Point, color: Str) {
  for (ink, width) in [("#17110f", 6.0), (color, 3.0)] {
    for y in [-4.5, 4.5] {
      arm = Point { x: 4.5, y } * unit(pen)
      line(pen, [spot - arm, spot + arm], ink, width * unit(pen))
    }
  }
}
