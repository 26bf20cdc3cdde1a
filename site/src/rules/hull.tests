test "eight different nozzles make a hull, and seven don't" {
  nozzles = Hull.symmetric().nozzles
  expect Hull.from_nozzles(nozzles) == Hull.symmetric()
  expect Hull.from_nozzles(nozzles[..7]) is none
}

test "a hull with two nozzles alike is refused" {
  var nozzles = copy Hull.symmetric().nozzles
  nozzles[7] = nozzles[0]
  expect Hull.from_nozzles(nozzles) is none
}
