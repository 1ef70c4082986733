const here = Cell { x: 3, y: 40 }
const beside = Cell { x: 4, y: 40 }

test "a sled speeds up the cell that it crosses, and not the one beside it" {
  var ground = Ground()
  ground.pack(Set.of([here]), 170)
  expect ground.friction(here) == 140_000
  expect ground.friction(beside) == 240_000
}

test "weight adds up, so two light sleds pack as one heavy one does" {
  var ground = Ground()
  ground.pack(Set.of([here, beside]), 40)
  ground.pack(Set.of([here]), 50)
  expect ground.load(here) == 90 and ground.load(beside) == 40
  expect ground.friction(here) < ground.friction(beside)
}
