// What the pointer is doing to the course. Spots are in the picture's units.
import browser
import widgets/toasts
import ../rules/course { Course, Tilt, Width, finish_y, gate_y }
import ../rules/point { Point, point }
import ../rules/sketch
import ./workshop

// A press that strays no further than this is a click.
const click_radius = 8.0

// The same for a finger, in the screen's pixels. The fraction allows for the browser's rounding.
const tap_radius = 10.01

// `grip` is the way from the pointer to the middle of the bend's handle. A bare finger can tap the
// slope, but leaves a swipe to the browser.
type Tool = handle(index: Int, grip: Point) | pencil | bare_finger | slider

type Gesture {
  pointer: Int,
  tool: Tool,
  before: Course,
  spots: List<Point> = [],
  radius: F64 = click_radius,
  has_moved: Bool = false,
}

var gesture: Gesture? = none

// The Draw button turns this on, for one stroke.
pub var can_finger_draw = false

// The browser goes on moving a slider that's held, even once its drag has been called off.
var is_slider_held = false

// Between drags, the course on show is the saved one.
tested claim if @gesture is none { workshop.course == workshop.kept }

pub live stroke: List<Point> = if @gesture is some(it) and it.tool is :pencil {
  it.spots
} else {
  []
}

pub fn toggle_drawing() { @can_finger_draw = not @can_finger_draw }

// A drag may be ended from anywhere on the page.
task hear_endings {
  window.on_touchstart(land, passive: false)
  window.on_pointerup(event => release(event.pointer_id))
  window.on_pointercancel(_ => cancel())
  window.on_mouseup(_ => @is_slider_held = false)
  window.on_touchend(lift)
  window.on_touchcancel(lift)

  // A button that's let go in another window is never reported.
  window.on_blur(_ => cancel())
  window.on_focus(_ => @is_slider_held = false)
}

// A finger presses before this is heard. It means no edit if it's part of a pinch, or if it lands
// on a page that's still scrolling, in which case the browser doesn't let its touch be canceled.
fn land(event: TouchEvent) {
  if (event.touches.size > 1 or not event.cancelable) and @gesture?.has_moved == false { cancel() }
}

fn lift(event: TouchEvent) {
  if event.touches.is_empty() { @is_slider_held = false }
}

// A second finger doesn't take over from the first.
fn make_way_for(pointer: Int) -> Bool {
  if @gesture is some(other) and other.pointer != pointer { return false }
  cancel()
  true
}

pub fn hold_slider(pointer: Int) {
  @is_slider_held = true
  if make_way_for(pointer) {
    @gesture = Gesture { pointer, tool: :slider, before: workshop.kept }
  }
}

// A slider that isn't held has been set by a key or a screen reader, which is a whole step.
pub fn slide(index: Size, width: Width, tilt: Tilt) {
  dragging = going_on()
  if dragging?.tool != :slider and (dragging is not none or @is_slider_held) { return }
  var changed = copy workshop.kept
  changed.shape(index, width, tilt)
  if dragging is none { workshop.keep(changed) } else { workshop.try_out(changed) }
}

// `pixel` is the size of one of the screen's pixels.
pub fn press(pointer: Int, spot: Point, held: Int?, is_finger: Bool, pixel: F64) {
  if not make_way_for(pointer) { return }

  var tool: Tool = if is_finger and not @can_finger_draw { :bare_finger } else { :pencil }
  if held is some(index) {
    bend = workshop.kept.bends.get(index) else return
    tool = :handle(index, workshop.camera.project(point(bend.x, bend.y)) - spot)
    workshop.select(index)
  }

  radius = if is_finger { tap_radius * pixel } else { click_radius }
  @gesture = Gesture { pointer, tool, before: workshop.kept, spots: [spot], radius }
}

pub fn drag(pointer: Int, spot: Point) {
  var current = gesture_of(pointer) else return
  if current.tool == :slider { return }
  current.spots.push(spot)
  if spot.distance_to(current.spots[0]) > current.radius { current.has_moved = true }
  if current.has_moved and current.tool != :bare_finger { workshop.try_out(current.outcome(spot)) }
  @gesture = current
}

pub fn release(pointer: Int) {
  finished = gesture_of(pointer) else return
  workshop.keep_draft()
  end(finished)
  if finished.tool is :pencil | :bare_finger and not finished.has_moved {
    add_bend(finished.spots[0])
  }
}

pub fn cancel() {
  end(@gesture else return)
  workshop.drop_draft()
}

fn end(ended: Gesture) {
  if ended.tool == :pencil and ended.has_moved { @can_finger_draw = false }
  @gesture = none
}

// A gesture is over if the course has been changed under it, as by Undo.
fn going_on() -> Gesture? {
  if @gesture is some(it) and it.before != workshop.kept { cancel() }
  @gesture
}

fn gesture_of(pointer: Int) -> Gesture? {
  current = try going_on()
  if current.pointer == pointer { current } else { none }
}

fn Gesture.outcome(self, spot: Point) -> Course {
  :handle(index, grip) =
    @tool else return sketch.redraw(@before, @spots.map(it => workshop.camera.place_under(it)))

  var moved = copy @before
  target = sketch.bend_at(workshop.camera.place_under(spot + grip))
  moved.move(index, target.x, target.y)
  moved
}

fn add_bend(spot: Point) {
  place = workshop.camera.place_under(spot)
  if not (F64(gate_y) < place.y < F64(finish_y)) { return }
  if not workshop.add(sketch.bend_at(place)) {
    toasts.show("There's already a bend at that height. Drag its number to move it.")
  }
}
