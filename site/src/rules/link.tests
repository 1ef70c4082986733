import ./fixtures { course_from }

test "any course reads back from its code" (volcano: Volcano, bends: List<Bend>) {
  course = course_from(bends)
  expect read_code(code_for(volcano, course)) == (volcano, course)
}

test "a code that's damaged, or breaks a rule, is refused" {
  code = each(
    "",
    "etna",
    "ember_",
    "ember_1.50.8",
    "ember_1.50.8.x",
    "ember_1.50.99.0",
    "ember_55.30.8.0",
    "ember_0.90.8.0_0.40.8.0",
  )
  expect read_code(code) is none
}
