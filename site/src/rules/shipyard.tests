import ./deduction
import ./samples { pair }
import ./wiring { all_pairs }

// Stirs all that makes a capsule into a running checksum.
fn stir(edit checksum: Int, capsule: Capsule) {
  mounts = capsule.hull.nozzles.flat_map(nozzle => [Int(nozzle.side), Int(nozzle.mount)])
  for part in mounts + capsule.wiring.nozzles.map(nozzle => Int(nozzle)) + [capsule.wiring.dead] {
    checksum = (checksum * 31 + part) % 1_000_000_007
  }
}

// One test checks both, since building every capsule takes a while.
test "every chartless capsule is the one that its link has always given, and six tests solve it" {
  set_time_limit(5m)
  pairs = [pair(:a, :b), pair(:a, :c), pair(:a, :d), pair(:e, :f), pair(:e, :g), pair(:e, :h)]
  var checksum = 0
  for model in Model.all.filter(model => model != :lifeboat) {
    for number in 1..=highest_number {
      capsule = build(Serial { model, number })
      expect deduction.count_wirings(capsule.hull, pairs.map(fired => capsule.fire(fired))) == 1
      stir(edit checksum, capsule)
    }
  }

  // If this changes, links that have been shared give other puzzles, and saved missions are set
  // aside.
  expect checksum == 625_141_082
}

test "every Lifeboat keeps its chart, has a true par, and is solved by each survey at that price" {
  set_time_limit(10m)
  var checksum = 0, charts = Set<Chart>()
  for number in 1..=highest_number {
    serial = Serial { model: :lifeboat, number }
    capsule = build(serial)
    prices = chart_for(serial) else panic("a Lifeboat has a chart")
    par = prices.par()
    cheapest = chart.surveys_within(prices, par)
    expect not cheapest.is_empty() and charts.add(prices)
    for survey in cheapest {
      expect survey.filter_map(fired => prices.price_of(fired)).sum() == par
      expect deduction.count_wirings(capsule.hull, survey.map(fired => capsule.fire(fired))) == 1
    }

    stir(edit checksum, capsule)
    for priced in all_pairs {
      checksum = (checksum * 31 + (prices.price_of(priced) else 0)) % 1_000_000_007
    }
  }

  expect checksum == 602_146_132
}

test "two chains solve a Lifeboat whatever they cost, but not every Prototype" {
  chains = samples.pairs_of("AB BC CD EF FG GH")
  model = each(Model.lifeboat, Model.prototype)
  capsules = List.filled_by(100, at => build(Serial { model, number: at + 1 }))
  are_solved = capsules.all(
    capsule => deduction.count_wirings(capsule.hull, chains.map(fired => capsule.fire(fired))) == 1
  )
  expect are_solved == (model == :lifeboat)
}

test "the trainer's hull passes the same inspection as the others" {
  expect is_fair(Hull.symmetric()) and is_steerable(Hull.symmetric())
}

test "nozzles are numbered down the left side and then down the right" (serial: Serial) {
  nozzles = build(serial).hull.nozzles
  expect nozzles.count(nozzle => nozzle.side == :left) == 4
  expect nozzles == nozzles.sorted_by(nozzle => (Int(nozzle.side), -nozzle.mount.y))
}

test "a serial is read back from its link" (serial: Serial) {
  expect Serial.from_slug(serial.slug()) == serial
}

test "a damaged link has no serial" {
  expect Serial.from_slug(each("", "trainer", "trainer-", "trainer-0", "trainer-10000", "tug-4"))
    is none
}
