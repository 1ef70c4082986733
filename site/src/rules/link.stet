// A course as a short code for a link, such as "ember_11.44.8.24_-15.72.8.18".
import ./course { Across, Bend, Course, Down, Tilt, Width, reach }
import ./volcano { Volcano }

pub fn code_for(volcano: Volcano, course: Course) -> Text {
  claim spells(result, volcano, course.bends)

  var code = "{volcano.name}"
  for done, bend in course.bends {
    invariant spells(code, volcano, course.bends[..done])

    proof parts_join(code, '_', spelled(bend))
    code.add("_{bend.x}.{bend.y}.{bend.width}.{bend.tilt}")
  }

  code
}

// The code is the volcano's name and then each bend, with an underscore between them.
spec fn spells(code: [u8], volcano: Volcano, bends: [Bend]) -> Bool {
  parts = code.parts('_')
  parts.size == 1 + bends.size
    and parts[0] == volcano.name
    and every i, bend in bends { parts[i + 1] == spelled(bend) }
}

spec fn spelled(bend: Bend) -> [u8] {
  claim not result.has('_')
  claim result.parts('.') == [
    signed_decimal(bend.x),
    signed_decimal(bend.y),
    signed_decimal(bend.width),
    signed_decimal(bend.tilt),
  ]

  "{bend.x}.{bend.y}.{bend.width}.{bend.tilt}"
}

// Returns none unless the whole code is a course that could have been built.
pub fn read_code(code: Str) -> (Volcano, Course)? {
  claim every named: Volcano {
    every course: Course {
      if spells(code, named, course.bends) { result == some((named, course)) }
    }
  }

  parts = code.split('_').list()
  volcano = try Volcano.from_name(try parts.first())
  var bends = List<Bend>()
  for done, part in parts[1..] {
    invariant bends.size == done and every i, bend in bends { read_bend(parts[i + 1]) == bend }

    bends.push(try read_bend(part))
  }

  (volcano, try Course.of(bends))
}

fn read_bend(text: Str) -> Bend? {
  claim every bend: Bend {
    if text == spelled(bend) { result == bend }
  }

  [x, y, width, tilt] = text.split('.').list() else return none
  (across, down) = (try Across.of(try x.to_int()), try Down.of(try y.to_int()))
  if across.abs() > reach(down) { return none }
  Bend {
    x: across,
    y: down,
    width: try Width.of(try width.to_int()),
    tilt: try Tilt.of(try tilt.to_int()),
  }
}

// A friend who opens a link gets the same volcano and the same course.
pub proof fn links_read_back(volcano: Volcano, course: Course) {
  claim read_code(code_for(volcano, course)) == some((volcano, course))
}
