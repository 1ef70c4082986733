// The picture of the hill, on which the course is drawn and dragged.
import ../picture/camera { picture_width }
import ../rules/point { Point }
import ../state/carving
import ./handles { Handles }
import ./layers { Layers }
import ./plume { Plume }

pub view Slope() {
  // A handle hears a press just before the slope does.
  var grabbed: Int? = none

  fn press(event: PointerEvent) {
    held = @grabbed.take()
    if event.button == 0 {
      carving.press(event.id, spot_of(event), held, event.touch, pixel_size(event))
    }
  }

  <div
    class="slope"
    class.drawing={carving.can_finger_draw}
    tabindex="-1"
    on.pointerdown={press(event)}
    on.pointermove={carving.move_to(event.id, spot_of(event))}
  >
    <Layers/>
    <Plume/>
    <Handles on.grab={@grabbed = value}/>
  </div>
}

fn spot_of(event: PointerEvent) -> Point { Point { x: event.x, y: event.y } * pixel_size(event) }

// In the picture's units.
fn pixel_size(event: PointerEvent) -> F64 { picture_width / event.width }
