// Paints each of the picture's canvases from the page's state.
import browser
import ../picture/crowd
import ../picture/features
import ../picture/hours { color_of }
import ../picture/light
import ../picture/ribbon
import ../picture/scenery
import ../picture/shapes { Pen, dashed_line, fresh_pen }
import ../picture/sleds
import ../picture/trails
import ../rules/day { packed_by }
import ../rules/rider { queue }
import ../state/carving
import ../state/replay { Recording }
import ../state/viewing
import ../state/workshop

const line_width = 1.8

pub fn paint_scenery() {
  morning = fresh_pen(document.element("canvas#morning")) else return
  evening = fresh_pen(document.element("canvas#evening")) else return
  scenery.draw(morning, workshop.volcano, light.morning)
  scenery.draw(evening, workshop.volcano, light.evening)
}

pub fn paint_course() {
  pen = fresh_pen(document.element("canvas#course")) else return
  ribbon.draw(pen, workshop.camera, workshop.track)
  features.draw(pen, workshop.camera)
  dashed_line(pen, carving.stroke, "#ffffff", 3.0, 2.0, 8.0)
}

pub fn paint_trails() {
  pen = fresh_pen(document.element("canvas#trails")) else return
  shown = replay.recording else return
  runs = shown.day.runs
  ground = packed_by(replay.ended.map(position => runs[position]))
  trails.draw_ground(
    pen,
    workshop.camera,
    ground,
    if viewing.overlay == :ground { 1.0 } else { 0.12 },
  )
  if viewing.overlay == :thrill { return paint_thrill(pen, shown) }
  if viewing.overlay == :tracks {
    for position in replay.ended {
      run = runs[position]
      trails.draw_line(
        pen,
        workshop.camera,
        run,
        run.trail.size - 1,
        color_of(position),
        line_width,
      )
    }
  }

  if viewing.spotlight is some(position) and replay.ended.has(position) {
    trails.draw_spotlight(pen, workshop.camera, runs[position], color_of(position))
  }

  trails.draw_mishaps(pen, workshop.camera, shown.day, replay.ended)
}

fn paint_thrill(pen: Pen, shown: Recording) {
  if not replay.ended.has(viewing.featured) { return }
  trails.draw_thrill(pen, workshop.camera, shown.day.track, shown.day.runs[viewing.featured])
  trails.draw_mishaps(pen, workshop.camera, shown.day, [viewing.featured])
}

pub fn paint_sleds() {
  pen = fresh_pen(document.element("canvas#sleds")) else return
  first_waiting = if replay.is_current { replay.started } else { 0 }
  for position in first_waiting..queue.size {
    crowd.draw_waiting(
      pen,
      workshop.camera,
      queue[position],
      position - first_waiting,
      color_of(position),
    )
  }

  if replay.recording is some(shown) and replay.is_current {
    paint_ended(pen, shown)
    paint_riding(pen, shown)
  }
}

fn paint_ended(pen: Pen, shown: Recording) {
  var finishers = 0
  for position in replay.ended {
    (run, color) = (shown.day.runs[position], color_of(position))
    ticks_since = replay.now - shown.timetable.starts[position] - (run.trail.size - 1)
    sleds.draw_tumble(pen, workshop.camera, shown.day.track, run, ticks_since, color)
    if run.outcome == :finished {
      crowd.draw_finisher(pen, workshop.camera, run.rider, finishers, color)
      finishers += 1
    }
  }
}

// The lines go on first, so that none covers a sled.
fn paint_riding(pen: Pen, shown: Recording) {
  for position, stage in replay.stages {
    :riding(tick) = stage else continue
    if viewing.overlay != :tracks { break }
    trails.draw_line(
      pen,
      workshop.camera,
      shown.day.runs[position],
      tick,
      color_of(position),
      line_width,
    )
  }

  for position, stage in reverse replay.stages {
    :riding(tick) = stage else continue
    sleds.draw(
      pen,
      workshop.camera,
      shown.day.track,
      shown.day.runs[position],
      tick,
      color_of(position),
    )
  }
}
