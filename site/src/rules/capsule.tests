import ./samples { in_order, symmetric_capsule }

test "the instruments show the sum of two nozzles" {
  capsule = symmetric_capsule(in_order, 7)
  expect capsule.fire(samples.pair(:a, :b)).effect == Effect { sideways: 1, forward: -1, spin: 2 }
  expect capsule.fire(samples.pair(:b, :g)).effect == Effect { spin: 6 }
  expect capsule.fire(samples.pair(:b, :f)).effect == Effect {}
}

test "a pair with the dead nozzle reads as its other nozzle alone" {
  capsule = symmetric_capsule([7, 6, 5, 4, 3, 2, 1, 0], 7)
  expect capsule.fire(samples.pair(:a, :b)).effect == Effect { sideways: -1, spin: 3 }
}
