import ./deduction
import ./samples { pair }

// Stirs all that makes a capsule into a running checksum.
fn stir(edit checksum: Int, capsule: Capsule) {
  mounts = capsule.hull.nozzles.flat_map(nozzle => [Int(nozzle.side), Int(nozzle.mount)])
  for part in mounts + capsule.wiring.nozzles.map(nozzle => Int(nozzle)) + [capsule.wiring.dead] {
    checksum = (checksum * 31 + part) % 1_000_000_007
  }
}

// One test checks both, since building every capsule takes a while.
test "every capsule is the one that its link has always given, and the same six tests solve it" {
  set_time_limit(5m)
  pairs = [pair(:a, :b), pair(:a, :c), pair(:a, :d), pair(:e, :f), pair(:e, :g), pair(:e, :h)]
  var checksum = 0
  for model in Model.all {
    for number in 1..=highest_number {
      capsule = build(Serial { model, number })
      expect deduction.count_wirings(capsule.hull, pairs.map(fired => capsule.fire(fired))) == 1
      stir(edit checksum, capsule)
    }
  }

  // If this changes, links that have been shared give other puzzles, and saved missions are set
  // aside.
  expect checksum == 625_141_082
}

test "the trainer's hull passes the same inspection as the others" {
  expect is_fair(Hull.symmetric()) and is_steerable(Hull.symmetric())
}

test "nozzles are numbered down the left side and then down the right" (serial: Serial) {
  nozzles = build(serial).hull.nozzles
  expect nozzles.count(nozzle => nozzle.side == :left) == 4
  expect nozzles == nozzles.sorted_by(nozzle => (Int(nozzle.side), -nozzle.mount.y))
}

test "a serial is read back from its link" (serial: Serial) {
  expect Serial.from_slug(serial.slug()) == serial
}

test "a damaged link has no serial" {
  expect Serial.from_slug(each("", "trainer", "trainer-", "trainer-0", "trainer-10000", "tug-4"))
    is none
}
