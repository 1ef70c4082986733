// The picture of the hill. It's a stack of canvases, so that each is painted only when it changes.
import browser
import ../picture/features
import ../picture/light
import ../picture/ribbon
import ../picture/scenery
import ../picture/shapes { fresh_pen }
import ../state/workshop

// This changes whenever the canvases may need a new size.
var layout = 0

task watch_size {
  loop {
    await Window.wait_for(["resize"])
    @layout += 1
  }
}

task paint_scenery {
  restart on @layout, workshop.volcano

  await next_draw()
  morning = fresh_pen(document.element("canvas#morning")) else return
  evening = fresh_pen(document.element("canvas#evening")) else return
  scenery.draw(morning, workshop.volcano, light.morning)
  scenery.draw(evening, workshop.volcano, light.evening)
}

task paint_course {
  restart on @layout, workshop.volcano, workshop.course

  await next_draw()
  pen = fresh_pen(document.element("canvas#course")) else return
  ribbon.draw(pen, workshop.camera, workshop.track)
  features.draw(pen, workshop.camera)
}

pub view Slope() {
  <div class="slope">
    <canvas id="morning" aria-hidden="true"></canvas>
    <canvas id="evening" aria-hidden="true" style.opacity="0"></canvas>
    <canvas id="course" role="img" aria-label="The course down {workshop.volcano.title}"></canvas>
  </div>
}
