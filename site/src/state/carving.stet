// What the pointer is doing to the course. Spots are in the picture's units.
import widgets/toasts
import ../rules/course { Course, finish_y, gate_y }
import ../rules/point { Point, point }
import ../rules/sketch
import ./workshop

// A press that strays less than this is a click.
const click_radius = 8.0

// `grip` is the way from the pointer to the middle of the bend's handle.
type Tool = handle(index: Int, grip: Point) | pencil

type Gesture {
  pointer: Int,
  tool: Tool,
  before: Course,
  spots: List<Point>,
  has_moved: Bool = false,
}

var gesture: Gesture? = none

pub live stroke: List<Point> = if @gesture is some(it) and it.tool is :pencil {
  it.spots
} else {
  []
}

// A button that's let go in another window is never reported.
task cancel_on_leaving {
  loop {
    await Window.wait_for(["blur"])
    cancel()
  }
}

// A second finger is ignored while the first is down.
pub fn press(pointer: Int, spot: Point, held: Int?) {
  if @gesture is some(other) and other.pointer != pointer { return }
  workshop.keep_draft()

  var tool = Tool.pencil
  if held is some(index) {
    bend = workshop.course.bends[index]
    tool = :handle(index, workshop.camera.project(point(bend.x, bend.y)) - spot)
    workshop.select(index)
  }

  @gesture = Gesture { pointer, tool, before: workshop.kept, spots: [spot] }
}

pub fn drag(pointer: Int, spot: Point) {
  var current = gesture_of(pointer) else return
  current.spots.push(spot)
  if spot.distance_to(current.spots[0]) > click_radius { current.has_moved = true }
  if current.has_moved { workshop.try_out(current.outcome(spot)) }
  @gesture = current
}

pub fn release(pointer: Int) {
  finished = gesture_of(pointer) else return
  @gesture = none
  workshop.keep_draft()
  if finished.tool is :pencil and not finished.has_moved { add_bend(finished.spots[0]) }
}

pub fn cancel() {
  if @gesture.take() is not none { workshop.drop_draft() }
}

// A gesture is over if the course has been changed under it, as by Undo.
fn gesture_of(pointer: Int) -> Gesture? {
  if @gesture is some(it) and it.before != workshop.kept { cancel() }
  current = try @gesture
  if current.pointer == pointer { current } else { none }
}

fn Gesture.outcome(self, spot: Point) -> Course {
  :handle(index, grip) =
    @tool else return sketch.redraw(@before, @spots.map(it => workshop.camera.place_under(it)))

  var moved = copy @before
  target = sketch.bend_at(workshop.camera.place_under(spot + grip))
  moved.move(index, target.x, target.y)
  moved
}

fn add_bend(spot: Point) {
  place = workshop.camera.place_under(spot)
  if not (F64(gate_y) < place.y < F64(finish_y)) { return }
  if not workshop.add(sketch.bend_at(place)) {
    toasts.show("There's already a bend at that height. Drag its number to move it.")
  }
}
