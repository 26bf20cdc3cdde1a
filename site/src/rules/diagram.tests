import ./samples

test "a letter from the tray sends the one in its way back to the tray" {
  var diagram = Diagram()
  diagram.move(:letter(:a), 3)
  diagram.move(:letter(:b), 3)
  expect diagram.switch_at(3) == Switch.b
  expect diagram.place_of(:letter(:a)) is none
}

test "a letter from another nozzle trades places" {
  var diagram = Diagram()
  diagram.move(:letter(:a), 3)
  diagram.move(:letter(:b), 5)
  diagram.move(:letter(:b), 3)
  expect diagram.switch_at(3) == Switch.b and diagram.switch_at(5) == Switch.a
}

test "the dead tag shares a nozzle with a letter, and is only ever on one" {
  var diagram = Diagram()
  diagram.move(:letter(:a), 3)
  diagram.move(:dead, 1)
  diagram.move(:dead, 3)
  expect diagram.switch_at(3) == Switch.a and diagram.dead == 3
}

test "the dead tag stays on its nozzle when the letter beside it is traded or peeled off" {
  var diagram = Diagram()
  diagram.move(:letter(:a), 3)
  diagram.move(:letter(:b), 5)
  diagram.move(:dead, 3)
  diagram.move(:letter(:a), 5)
  expect diagram.dead == 3
  diagram.move(:letter(:b), none)
  expect diagram.dead == 3 and diagram.switch_at(3) is none and diagram.switch_at(5) == Switch.a
}

test "a prediction needs both letters, and allows for the dead tag" {
  var diagram = Diagram()
  pair = samples.pair(:a, :b)
  diagram.move(:letter(:a), 0)
  expect diagram.predict(Hull.symmetric(), pair) is none
  diagram.move(:letter(:b), 1)
  expect diagram.predict(Hull.symmetric(), pair) == Effect { sideways: 1, forward: -1, spin: 2 }
  diagram.move(:dead, 0)
  expect diagram.predict(Hull.symmetric(), pair) == Effect { sideways: 1, spin: 3 }
}

test "a diagram is finished just when no label is loose" (moves: List<(Label, NozzleId?)>) {
  var diagram = Diagram()
  for nozzle, switch in Switch.all { diagram.move(:letter(switch), nozzle) }
  diagram.move(:dead, 0)
  expect diagram.to_wiring() is not none
  for (label, to) in moves {
    diagram.move(label, to)
    expect diagram.is_finished() == diagram.loose_labels().is_empty()
    expect diagram.is_finished() == (diagram.to_wiring() is not none)
  }
}
