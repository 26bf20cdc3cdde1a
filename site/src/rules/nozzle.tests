test "a jet to the left of the nose pushes right and turns the capsule clockwise" {
  expect Nozzle { side: :left, mount: :nose_out }.effect() == Effect { sideways: 1, spin: 3 }
}

test "the same jet at the tail turns it the other way" {
  expect Nozzle { side: :left, mount: :tail_out }.effect() == Effect { sideways: 1, spin: -3 }
}

test "a jet astern on the right pushes forward and turns the capsule counterclockwise" {
  expect Nozzle { side: :right, mount: :tail_astern }.effect() == Effect { forward: 1, spin: -2 }
}

test "a canted jet acts as its two straight jets together" (side: Side) {
  ahead = Nozzle { side, mount: :nose_ahead }
  out = Nozzle { side, mount: :nose_out }
  expect Nozzle { side, mount: :nose_canted }.effect() == ahead.effect().plus(out.effect())
}

test "a nozzle is described by its place and its jet" {
  expect Nozzle { side: :left, mount: :waist_canted }.in_words()
    == "On the waist, 2 left and 1 astern of center, pointing left and astern"
}
