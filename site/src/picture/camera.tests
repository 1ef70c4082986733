import ../rules/course { Bend }
import ../rules/volcano { Volcano }

test "every bend is in the picture, and is found again under its spot" (
  volcano: Volcano,
  bend: Bend,
) {
  camera = Camera(volcano.hill())
  spot = camera.project(point(bend.x, bend.y))
  expect 0.0 < spot.x < picture_width and 0.0 < spot.y < picture_height
  expect camera.place_under(spot).distance_to(point(bend.x, bend.y)) < 0.01
}
