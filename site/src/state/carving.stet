// What the pointer is doing to the course. Spots are in the picture's units.
import browser
import widgets/toasts
import ../rules/course { Course, Tilt, Width, finish_y, gate_y }
import ../rules/point { Point, point }
import ../rules/sketch
import ./workshop

// A press that strays less than this is a click.
const click_radius = 8.0

// `grip` is the way from the pointer to the middle of the bend's handle.
type Tool = handle(index: Int, grip: Point) | pencil | slider

type Gesture {
  pointer: Int,
  tool: Tool,
  before: Course,
  spots: List<Point> = [],
  has_moved: Bool = false,
}

var gesture: Gesture? = none

// The browser goes on moving a slider that's held, even once its drag has been called off.
var is_slider_held = false

// Between drags, the course on show is the saved one.
tested claim if @gesture is none { workshop.course == workshop.kept }

pub live stroke: List<Point> = if @gesture is some(it) and it.tool is :pencil {
  it.spots
} else {
  []
}

// A drag may end anywhere on the page.
task hear_endings {
  window.on_pointerup(event => release(event.pointer_id))
  window.on_pointercancel(_ => cancel())
  window.on_mouseup(_ => @is_slider_held = false)
  window.on_touchend(lift)
  window.on_touchcancel(lift)

  // A button that's let go in another window is never reported.
  window.on_blur(_ => cancel())
  window.on_focus(_ => @is_slider_held = false)
}

fn lift(event: TouchEvent) {
  if event.touches.is_empty() { @is_slider_held = false }
}

// A second finger is ignored while the first is down.
fn make_way_for(pointer: Int) -> Bool {
  if @gesture is some(other) and other.pointer != pointer { return false }
  cancel()
  true
}

pub fn hold_slider(pointer: Int) {
  @is_slider_held = true
  if make_way_for(pointer) {
    @gesture = Gesture { pointer, tool: :slider, before: workshop.kept }
  }
}

// A slider that isn't held has been set by a key or a screen reader, which is a whole step.
pub fn slide(index: Size, width: Width, tilt: Tilt) {
  dragging = going_on()
  if dragging?.tool != :slider and (dragging is not none or @is_slider_held) { return }
  var changed = copy workshop.kept
  changed.shape(index, width, tilt)
  if dragging is none { workshop.keep(changed) } else { workshop.try_out(changed) }
}

pub fn press(pointer: Int, spot: Point, held: Int?) {
  if not make_way_for(pointer) { return }

  var tool = Tool.pencil
  if held is some(index) {
    bend = workshop.kept.bends.get(index) else return
    tool = :handle(index, workshop.camera.project(point(bend.x, bend.y)) - spot)
    workshop.select(index)
  }

  @gesture = Gesture { pointer, tool, before: workshop.kept, spots: [spot] }
}

pub fn drag(pointer: Int, spot: Point) {
  var current = gesture_of(pointer) else return
  if current.tool == :slider { return }
  current.spots.push(spot)
  if spot.distance_to(current.spots[0]) > click_radius { current.has_moved = true }
  if current.has_moved { workshop.try_out(current.outcome(spot)) }
  @gesture = current
}

pub fn release(pointer: Int) {
  finished = gesture_of(pointer) else return
  @gesture = none
  workshop.keep_draft()
  if finished.tool is :pencil and not finished.has_moved { add_bend(finished.spots[0]) }
}

pub fn cancel() {
  if @gesture.take() is not none { workshop.drop_draft() }
}

// A gesture is over if the course has been changed under it, as by Undo.
fn going_on() -> Gesture? {
  if @gesture is some(it) and it.before != workshop.kept { cancel() }
  @gesture
}

fn gesture_of(pointer: Int) -> Gesture? {
  current = try going_on()
  if current.pointer == pointer { current } else { none }
}

fn Gesture.outcome(self, spot: Point) -> Course {
  :handle(index, grip) =
    @tool else return sketch.redraw(@before, @spots.map(it => workshop.camera.place_under(it)))

  var moved = copy @before
  target = sketch.bend_at(workshop.camera.place_under(spot + grip))
  moved.move(index, target.x, target.y)
  moved
}

fn add_bend(spot: Point) {
  place = workshop.camera.place_under(spot)
  if not (F64(gate_y) < place.y < F64(finish_y)) { return }
  if not workshop.add(sketch.bend_at(place)) {
    toasts.show("There's already a bend at that height. Drag its number to move it.")
  }
}
