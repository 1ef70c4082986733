import ../rules/course { Bend }
import ../rules/fixtures { course_from, day_on }
import ../rules/rider { queue }
import ../rules/volcano { Volcano }

test "each mishap has a mark and a tag beside it in the picture, and no tag is on another" (
  volcano: Volcano,
  bends: List<Bend>,
  is_on_phone: Bool,
) {
  day = day_on(volcano, course_from(bends))
  everyone = List.filled_by(queue.size, i => i)

  // Labels are largest on a phone. The longest tag is a little under 100 of their units wide.
  size = if is_on_phone { 2.2 } else { 1.15 }
  (radius, width, height) = (7.5 * size, 100.0 * size, 17.0 * size)
  marks = marks_for(Camera(volcano.hill()), day, everyone, height + 2.0)
  expect marks.map(mark => mark.position).sorted()
    == everyone.filter(i => day.runs[i].outcome != :finished)

  // A tag is slid sideways to fit as it's drawn.
  middles = marks.map(mark => {
    x = mark.anchor.x + mark.side * width / 2.0
    Point { ..mark.anchor, x: x.clamp(width / 2.0, picture_width - width / 2.0) }
  })

  for i, mark in marks {
    expect radius <= mark.spot.x <= picture_width - radius
    expect radius <= mark.spot.y <= picture_height - radius
    expect height / 2.0 <= middles[i].y <= picture_height - height / 2.0
    expect (middles[i].x - mark.spot.x).abs() >= width / 2.0
    for other in middles[..i] {
      expect (other.x - middles[i].x).abs() >= width or (other.y - middles[i].y).abs() >= height
    }
  }
}
