// A numbered button on each bend, to drag or to move by the arrow keys.
import ../picture/camera { picture_height, picture_width }
import ../rules/course { Bend }
import ../rules/point { point }
import ../state/replay
import ../state/viewing
import ../state/workshop

pub view Handles(on.grab: Int) {
  for index, bend in workshop.course.bends key index {
    <Handle index={index} bend={bend} on.grab={on.grab(index)}/>
  }
}

view Handle(index: Int, bend: Bend, on.grab) {
  live spot = workshop.camera.project(point(bend.x, bend.y))

  // A number would hide the sleds, or the brightest part of the Thrill view's line.
  live is_faint = replay.is_current and (not replay.is_over or viewing.overlay == :thrill)

  fn move_by_key(event: KeyEvent) {
    (across, down) = match event.key {
      "ArrowLeft" => (-1, 0)
      "ArrowRight" => (1, 0)
      "ArrowUp" => (0, -1)
      "ArrowDown" => (0, 1)
      else => return
    }

    event.prevent_default()
    meters = if event.shift { 5 } else { 1 }
    workshop.select(index)
    workshop.move_by(index, across * meters, down * meters)
  }

  <button
    id="bend-{index}"
    class="plain handle"
    class.faint={@is_faint}
    aria-label="Bend {index + 1}"
    aria-pressed={workshop.selected == index}
    style.left="{100.0 * @spot.x / picture_width}%"
    style.top="{100.0 * @spot.y / picture_height}%"
    on.pointerdown={on.grab()}
    on.focus={workshop.select(index)}
    on.click={workshop.select(index)}
    on.keydown={move_by_key(event)}
  >
    <span class="number">"{index + 1}"</span>
  </button>
}
