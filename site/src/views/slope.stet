// The picture of the hill. It's a stack of canvases, so that each is painted only when it changes.
import browser
import ../picture/light
import ../picture/scenery
import ../picture/shapes { Pen, fresh_pen }

// This changes whenever the canvases need a new size.
var layout = 0

task watch_size {
  loop {
    await Window.wait_for(["resize"])
    @layout += 1
  }
}

task paint_scenery {
  restart on @layout

  await next_draw()
  scenery.draw(fresh_pen(document.element("canvas#morning")) else return, :ember, light.morning)
  scenery.draw(fresh_pen(document.element("canvas#evening")) else return, :ember, light.evening)
}

pub view Slope() {
  <div class="slope">
    <canvas id="morning" role="img" aria-label="The volcano"></canvas>
    <canvas id="evening" aria-hidden="true" style.opacity="0"></canvas>
  </div>
}
