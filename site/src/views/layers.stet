// The picture is a stack of canvases, so that each is painted only when it changes.
import ../rules/point { ease }
import ../state/carving
import ../state/replay
import ../state/viewing
import ../state/workshop
import ./painting { paint_course, paint_scenery, paint_sleds, paint_trails }

pub view Layers() {
  // This changes whenever the canvases may need a new size.
  var layout = 0

  live dusk = ease(F64(replay.minute - 11 * 60) / (7.0 * 60.0))

  task watch_size {
    loop {
      await Window.wait_for(["resize"])
      @layout += 1
    }
  }

  task keep_scenery {
    restart on @layout, workshop.volcano

    await next_draw()
    paint_scenery()
  }

  task keep_course {
    restart on @layout, workshop.volcano, workshop.course, carving.stroke

    await next_draw()
    paint_course()
  }

  task keep_trails {
    restart on @layout,
      workshop.volcano,
      replay.recording?.course,
      replay.ended,
      viewing.overlay,
      viewing.spotlight

    await next_draw()
    paint_trails()
  }

  task keep_sleds {
    restart on @layout, workshop.volcano, replay.is_current, replay.now, viewing.overlay

    await next_draw()
    paint_sleds()
  }

  <canvas id="morning" aria-hidden="true"></canvas>
  <canvas id="evening" aria-hidden="true" style.opacity={@dusk.round_to(2)}></canvas>
  <canvas id="course" role="img" aria-label="The course down {workshop.volcano.title}"></canvas>
  <canvas id="trails" aria-hidden="true" class.outdated={replay.is_outdated}></canvas>
  <canvas id="sleds" aria-hidden="true"></canvas>
}
