// The picture of the hill. It's a stack of canvases, so that each is painted only when it changes.
import browser
import ../picture/camera { picture_width }
import ../picture/features
import ../picture/light
import ../picture/ribbon
import ../picture/scenery
import ../picture/shapes { dashed_line, fresh_pen }
import ../rules/point { Point }
import ../state/carving
import ../state/workshop
import ./handles { Handles }

// This changes whenever the canvases may need a new size.
var layout = 0

task watch_size {
  loop {
    await Window.wait_for(["resize"])
    @layout += 1
  }
}

task paint_scenery {
  restart on @layout, workshop.volcano

  await next_draw()
  morning = fresh_pen(document.element("canvas#morning")) else return
  evening = fresh_pen(document.element("canvas#evening")) else return
  scenery.draw(morning, workshop.volcano, light.morning)
  scenery.draw(evening, workshop.volcano, light.evening)
}

task paint_course {
  restart on @layout, workshop.volcano, workshop.course, carving.stroke

  await next_draw()
  pen = fresh_pen(document.element("canvas#course")) else return
  ribbon.draw(pen, workshop.camera, workshop.track)
  features.draw(pen, workshop.camera)
  dashed_line(pen, carving.stroke, "#ffffff", 3.0, 2.0, 8.0)
}

pub view Slope() {
  // A handle hears a press just before the slope does.
  var grabbed: Int? = none

  fn press(event: PointerEvent) {
    held = @grabbed.take()
    if event.button == 0 { carving.press(event.id, spot_of(event), held) }
  }

  <div
    class="slope"
    tabindex="-1"
    on.pointerdown={press(event)}
    on.pointermove={carving.drag(event.id, spot_of(event))}
    on.pointerup={carving.release(event.id)}
    on.pointercancel={carving.cancel()}
  >
    <canvas id="morning" aria-hidden="true"></canvas>
    <canvas id="evening" aria-hidden="true" style.opacity="0"></canvas>
    <canvas id="course" role="img" aria-label="The course down {workshop.volcano.title}"></canvas>
    <Handles on.grab={@grabbed = value}/>
  </div>
}

fn spot_of(event: PointerEvent) -> Point {
  Point { x: event.x, y: event.y } * (picture_width / event.width)
}
