// The picture is a stack of canvases, so that each is painted only when it changes.
import browser
import ../picture/features
import ../picture/hours { color_of }
import ../picture/light
import ../picture/ribbon
import ../picture/scenery
import ../picture/shapes { dashed_line, fresh_pen }
import ../picture/sleds
import ../picture/trails
import ../rules/day { packed_by }
import ../rules/point { ease }
import ../state/carving
import ../state/replay
import ../state/viewing
import ../state/workshop

pub view Layers() {
  // This changes whenever the canvases may need a new size.
  var layout = 0

  live dusk = ease(F64(replay.minute - 11 * 60) / (7.0 * 60.0))

  task watch_size {
    loop {
      await Window.wait_for(["resize"])
      @layout += 1
    }
  }

  task keep_scenery {
    restart on @layout, workshop.volcano

    await next_draw()
    paint_scenery()
  }

  task keep_course {
    restart on @layout, workshop.volcano, workshop.course, carving.stroke

    await next_draw()
    paint_course()
  }

  task keep_trails {
    restart on @layout,
      workshop.volcano,
      replay.recording?.course,
      replay.ended,
      viewing.overlay,
      viewing.spotlight

    await next_draw()
    paint_trails()
  }

  task keep_sleds {
    restart on @layout, replay.stages, viewing.overlay

    await next_draw()
    paint_sleds()
  }

  <canvas id="morning" aria-hidden="true"></canvas>
  <canvas id="evening" aria-hidden="true" style.opacity={@dusk.round_to(2)}></canvas>
  <canvas id="course" role="img" aria-label="The course down {workshop.volcano.title}"></canvas>
  <canvas id="trails" aria-hidden="true" class.outdated={replay.is_outdated}></canvas>
  <canvas id="sleds" aria-hidden="true"></canvas>
}

fn paint_scenery() {
  morning = fresh_pen(document.element("canvas#morning")) else return
  evening = fresh_pen(document.element("canvas#evening")) else return
  scenery.draw(morning, workshop.volcano, light.morning)
  scenery.draw(evening, workshop.volcano, light.evening)
}

fn paint_course() {
  pen = fresh_pen(document.element("canvas#course")) else return
  ribbon.draw(pen, workshop.camera, workshop.track)
  features.draw(pen, workshop.camera)
  dashed_line(pen, carving.stroke, "#ffffff", 3.0, 2.0, 8.0)
}

fn paint_trails() {
  pen = fresh_pen(document.element("canvas#trails")) else return
  shown = replay.recording else return
  runs = shown.day.runs
  ground = packed_by(replay.ended.map(position => runs[position]))
  trails.draw_ground(
    pen,
    workshop.camera,
    ground,
    if viewing.overlay == :ground { 1.0 } else { 0.12 },
  )
  if viewing.overlay == :tracks {
    for position in replay.ended {
      run = runs[position]
      trails.draw_line(pen, workshop.camera, run, run.trail.size - 1, color_of(position), 1.8)
    }
  }

  if viewing.spotlight is some(position) and replay.ended.has(position) {
    trails.draw_spotlight(pen, workshop.camera, runs[position], color_of(position))
  }

  trails.draw_mishaps(pen, workshop.camera, runs, replay.ended)
}

fn paint_sleds() {
  pen = fresh_pen(document.element("canvas#sleds")) else return
  shown = replay.recording else return
  for position, stage in replay.stages {
    :riding(tick) = stage else continue
    run = shown.day.runs[position]
    if viewing.overlay == :tracks {
      trails.draw_line(pen, workshop.camera, run, tick, color_of(position), 1.8)
    }
  }

  for position, stage in reverse replay.stages {
    :riding(tick) = stage else continue
    run = shown.day.runs[position]
    sleds.draw(pen, workshop.camera, shown.day.track, run, tick, color_of(position))
  }
}
