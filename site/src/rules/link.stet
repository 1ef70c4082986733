// A course as a short code for a link, such as "ember_11.44.8.24_-15.72.8.18".
import ./course { Across, Bend, Course, Down, Tilt, Width, reach }
import ./volcano { Volcano }

pub fn code_for(volcano: Volcano, course: Course) -> Text {
  volcano.name + course.bends.map(it => "_{it.x}.{it.y}.{it.width}.{it.tilt}").join("")
}

// Returns none unless the whole code is a course that could have been built.
pub fn read_code(code: Str) -> (Volcano, Course)? {
  parts = code.split('_').list()
  volcano = try Volcano.from_name(try parts.first())
  var bends = List<Bend>()
  for part in parts[1..] { bends.push(try read_bend(part)) }
  (volcano, try Course.of(bends))
}

fn read_bend(text: Str) -> Bend? {
  [x, y, width, tilt] = text.split('.').list() else return none
  (across, down) = (try Across.of(try x.to_int()), try Down.of(try y.to_int()))
  if across.abs() > reach(down) { return none }
  Bend {
    x: across,
    y: down,
    width: try Width.of(try width.to_int()),
    tilt: try Tilt.of(try tilt.to_int()),
  }
}
