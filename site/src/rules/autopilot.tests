import ./samples { in_order, symmetric_capsule }

fn burns_for(capsule: Capsule) -> List<Burn> { plan(capsule) else panic("it can't be steered") }

test "with both tail nozzles working, the approach uses just those" {
  approach = burns_for(symmetric_capsule(in_order, 0))[4]
  expect approach.maneuver == :approach and approach.switches() == [Switch.d, Switch.h]
}

test "with one tail nozzle dead, two side nozzles cancel the other's spin" {
  approach = burns_for(symmetric_capsule(in_order, 7))[4]
  expect approach.switches() == [Switch.c, Switch.d, Switch.f]
  expect approach.mix.second.amount == 6 * approach.mix.first.amount
}

test "the nozzle that's marked dead is never fired" (dead: hull.NozzleId) {
  for burn in burns_for(symmetric_capsule(in_order, dead)) {
    expect not burn.switches().has(Switch.all[dead])
  }
}

test "a burn from a wrong diagram doesn't work on the real capsule" {
  real = symmetric_capsule(in_order, 0)
  believed = symmetric_capsule([0, 1, 2, 4, 3, 5, 6, 7], 0)
  expect burns_for(believed).map(burn => burn.works_on(real))
    == [true, true, true, true, false, false]
}
