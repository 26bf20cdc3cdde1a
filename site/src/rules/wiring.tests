test "a pair is two different switches, in either order" {
  expect Pair.between(:f, :b)?.name() == "B + F"
  expect Pair.between(:b, :f) == Pair.between(:f, :b)
  expect Pair.between(:c, :c) is none
}

test "a wiring can be followed from either end" {
  wiring = Wiring.from_nozzles([2, 0, 1, 3, 4, 5, 6, 7], 4) else panic("it's a wiring")
  expect wiring.nozzle_of(:a) == 2
  expect wiring.switch_of(0) == :b
}

test "switches can't share a nozzle, or go without one" {
  expect Wiring.from_nozzles([0, 1, 2, 3, 4, 5, 6, 0], 4) is none
  expect Wiring.from_nozzles([0, 1, 2, 3, 4, 5, 6], 4) is none
}
