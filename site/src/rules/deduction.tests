import ./samples { in_order, pair, symmetric_capsule }
import ./shipyard { Model, Serial }

test "a reading may have one cause or several" {
  hull = Hull.symmetric()
  expect causes_of(hull, Effect { spin: 6 }) == [Cause.both(1, 6)]
  expect causes_of(hull, Effect { forward: 1, spin: 1 }) == [Cause.with_dead(3)]
  expect causes_of(hull, Effect {}) == [Cause.both(0, 3), :both(1, 5), :both(2, 6), :both(4, 7)]
}

test "the first counts are those worked out by hand" {
  capsule = symmetric_capsule(in_order, 7)
  expect count_wirings(capsule.hull, []) == 322_560

  // Two orders for the pair, six nozzles that could be dead, and 6! for the other switches.
  expect count_wirings(capsule.hull, [capsule.fire(pair(:a, :b))]) == 2 * 6 * 720
  expect count_wirings(capsule.hull, [capsule.fire(pair(:b, :f))]) == 4 * 2 * 6 * 720
  expect count_wirings(capsule.hull, [capsule.fire(pair(:a, :h))]) == 2 * 7 * 720
}

fn orders_of(items: [NozzleId]) -> List<List<NozzleId>> {
  if items.is_empty() { return [[]] }
  items.flat_map(item => orders_of(items.filter(other => other != item)).map(rest => rest + [item]))
}

test "the count agrees with trying every wiring" {
  real = symmetric_capsule([5, 1, 7, 0, 3, 6, 2, 4], 6)
  pairs = [pair(:a, :b), pair(:d, :e), pair(:f, :h), pair(:b, :d), pair(:c, :g), pair(:a, :h)]
  readings = pairs.map(fired => real.fire(fired))

  // How many wirings fit the first reading, the first two, and so on.
  var survivors = List.filled(readings.size, 0)
  for order in orders_of(in_order) {
    for dead in in_order {
      guess = symmetric_capsule(order, dead)
      for at, reading in readings {
        if guess.fire(reading.pair) != reading { break }
        survivors[at] += 1
      }
    }
  }

  for at, count in survivors { expect count_wirings(real.hull, readings[..at + 1]) == count }
}

test "on any capsule, the next test's possible readings divide the wirings between them" (
  serial: Serial,
  fired: List<Pair>,
  next: Pair,
) {
  real = shipyard.build(serial)
  readings = fired.map(earlier => real.fire(earlier))
  effects = real.hull.nozzles.map(nozzle => nozzle.effect()) + [Effect {}]
  var total = 0
  for effect in Set.of(effects.flat_map(one => effects.map(other => one.plus(other)))) {
    total += count_wirings(real.hull, readings + [Reading { pair: next, effect }])
  }

  expect total >= 1 and total == count_wirings(real.hull, readings)
}

test "a label is settled just when trying every wiring leaves it one nozzle" {
  set_time_limit(120s)
  (model, number) = each((Model.trainer, 11), (Model.derelict, 777))
  real = shipyard.build(Serial { model, number })
  var left = orders_of(in_order)
    .flat_map(order => in_order.filter_map(dead => Wiring.from_nozzles(order, dead)))
  var readings = List<Reading>()
  for fired in samples.pairs_of("AB AC AD EG EH EF") {
    reading = real.fire(fired)
    readings.push(reading)
    left.retain(wiring => Capsule { ..real, wiring }.fire(fired) == reading)
    for label in labels {
      right = label.nozzle_in(real.wiring)
      is_settled = left.all(wiring => label.nozzle_in(wiring) == right)
      expect settled_nozzle(real.hull, readings, label)
        == if is_settled { some(right) } else { none }
    }
  }
}
