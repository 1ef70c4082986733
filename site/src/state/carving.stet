// What the pointer is doing to the course. Spots are in the picture's units.
import browser
import widgets/toasts
import ../rules/course { Course, Tilt, Width, finish_y, gate_y }
import ../rules/point { Point, point }
import ../rules/sketch
import ./workshop

// A press that strays no further than this is a click.
const click_radius = 8.0

// The same for a finger, in the screen's pixels. The fraction allows for the browser's rounding.
const tap_radius = 10.01

// `before` is the course that was saved when the pointer pressed.
type Drag { pointer: Int, before: Course, target: Target }
type Target = slider | slope(Gesture)

// A pointer's way over the slope. It has moved once it strays over `radius` from where it began.
type Gesture { tool: Tool, spots: List<Point>, radius: F64, has_moved: Bool = false }

// `grip` is the way from the pointer to the middle of the bend's handle. A bare finger can tap the
// slope, but leaves a swipe to the browser.
type Tool = handle(index: Int, grip: Point) | pencil | bare_finger

var drag: Drag? = none

// The Draw button turns this on, for one stroke.
pub var can_finger_draw = false

// The browser goes on moving a slider whose drag was called off or refused, until it's let go.
var is_slider_ignored = false

// Between drags, the course on show is the saved one.
tested claim if @drag is none { workshop.course == workshop.kept }

pub live stroke: List<Point> = if @drag?.target is some(:slope(it)) and it.tool == :pencil {
  it.spots
} else {
  []
}

pub fn toggle_drawing() { @can_finger_draw = not @can_finger_draw }

// A drag may be ended from anywhere on the page.
task hear_endings {
  window.on_touchstart(land, passive: false)
  window.on_pointerup(event => release(event.pointer_id))
  window.on_pointercancel(_ => cancel())
  window.on_mouseup(_ => @is_slider_ignored = false)
  window.on_touchend(lift)
  window.on_touchcancel(lift)

  // A button that's let go in another window is never reported.
  window.on_blur(_ => cancel())
  window.on_focus(_ => @is_slider_ignored = false)
}

// A finger presses before this is heard. It means no edit if it's part of a pinch, or if it lands
// on a page that's still scrolling, in which case the browser doesn't let its touch be canceled.
// But a gesture on the slope that's already on the move goes on.
fn land(event: TouchEvent) {
  if @drag?.target is some(:slope(gesture)) and gesture.has_moved { return }
  if event.touches.size > 1 or not event.cancelable { cancel() }
}

fn lift(event: TouchEvent) {
  if event.touches.is_empty() { @is_slider_ignored = false }
}

// A second finger doesn't take over from the first.
fn make_way_for(pointer: Int) -> Bool {
  if @drag is some(other) and other.pointer != pointer { return false }
  cancel()
  true
}

pub fn hold_slider(pointer: Int) {
  if make_way_for(pointer) {
    @drag = Drag { pointer, before: workshop.kept, target: :slider }
  } else {
    @is_slider_ignored = true
  }
}

pub fn slide(index: Size, width: Width, tilt: Tilt) {
  cancel_if_overtaken()
  var changed = copy workshop.kept
  changed.shape(index, width, tilt)
  match @drag?.target {
    some(:slider) => workshop.try_out(changed)
    some(:slope(_)) => {}

    // A key or a screen reader sets a slider without a drag, and that's a whole step.
    none => if not @is_slider_ignored { workshop.keep(changed) }
  }
}

// `pixel` is the size of one of the screen's pixels.
pub fn press(pointer: Int, spot: Point, held: Int?, is_finger: Bool, pixel: F64) {
  if not make_way_for(pointer) { return }

  var tool: Tool = if is_finger and not @can_finger_draw { :bare_finger } else { :pencil }
  if held is some(index) {
    bend = workshop.kept.bends.get(index) else return
    tool = :handle(index, workshop.camera.project(point(bend.x, bend.y)) - spot)
    workshop.select(index)
  }

  radius = if is_finger { tap_radius * pixel } else { click_radius }
  gesture = Gesture { tool, spots: [spot], radius }
  @drag = Drag { pointer, before: workshop.kept, target: :slope(gesture) }
}

pub fn move_to(pointer: Int, spot: Point) {
  cancel_if_overtaken()
  var current = drag_by(pointer) else return
  if edit current.target is :slope(gesture) {
    gesture.extend_to(spot)
    if gesture.has_moved and gesture.tool != :bare_finger {
      workshop.try_out(gesture.outcome(current.before, spot))
    }

    @drag = current
  }
}

pub fn release(pointer: Int) {
  cancel_if_overtaken()
  finished = drag_by(pointer) else return
  workshop.keep_draft()
  end(finished)
  if finished.target is :slope(gesture) and gesture.is_click_on_open_slope() {
    add_bend(gesture.spots[0])
  }
}

pub fn cancel() {
  end(@drag else return)
  workshop.drop_draft()
}

// A drag is over if the course has been changed under it, as by Undo.
fn cancel_if_overtaken() {
  if @drag is some(it) and it.before != workshop.kept { cancel() }
}

fn end(ended: Drag) {
  match ended.target {
    :slider => @is_slider_ignored = true
    :slope(gesture) => if gesture.tool == :pencil and gesture.has_moved { @can_finger_draw = false }
  }

  @drag = none
}

fn drag_by(pointer: Int) -> Drag? {
  if @drag?.pointer == pointer { @drag } else { none }
}

fn Gesture.extend_to(edit self, spot: Point) {
  @spots.push(spot)
  if spot.distance_to(@spots[0]) > @radius { @has_moved = true }
}

fn Gesture.is_click_on_open_slope(self) -> Bool {
  @tool is :pencil | :bare_finger and not @has_moved
}

fn Gesture.outcome(self, before: Course, spot: Point) -> Course {
  :handle(index, grip) =
    @tool else return sketch.redraw(before, @spots.map(it => workshop.camera.place_under(it)))

  var moved = copy before
  place = sketch.bend_at(workshop.camera.place_under(spot + grip))
  moved.move(index, place.x, place.y)
  moved
}

fn add_bend(spot: Point) {
  place = workshop.camera.place_under(spot)
  if not (F64(gate_y) < place.y < F64(finish_y)) { return }
  if not workshop.add(sketch.bend_at(place)) {
    toasts.show("There's already a bend at that height. Drag its number to move it.")
  }
}
