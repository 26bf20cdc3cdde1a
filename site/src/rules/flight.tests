import ./samples { in_order, symmetric_capsule }
import ./shipyard { Serial }

fn fly_by(believed: Capsule, real: Capsule) -> Flight {
  fly(autopilot.plan(believed) else panic("it can't be steered"), real)
}

test "a right diagram docks every capsule" (serial: Serial) {
  capsule = shipyard.build(serial)
  flight = fly_by(capsule, capsule)
  expect flight.outcome == :docked
  expect flight.body_at(flight.end()).position.length() < 0.05
}

test "with fore and aft mixed up, the capsule lines up and then backs away" {
  flight = fly_by(symmetric_capsule([7, 1, 2, 4, 3, 5, 6, 0], 1), symmetric_capsule(in_order, 1))
  expect flight.outcome == :adrift
  expect flight.body_at(flight.end()).position.x < -75.0
}

test "with the brakes wired to the main nozzles, the capsule hits the port at speed" {
  capsule = symmetric_capsule(in_order, 1)
  var burns = autopilot.plan(capsule) else panic("it can't be steered")
  burns[5] = Burn { ..burns[4], maneuver: :brake }
  flight = fly(burns, capsule)
  :crashed(tick, point) = flight.outcome else panic("it didn't crash")
  expect (point - station.port).length() < 0.5
  expect flight.burning_at(tick - 1) == burns[5] and flight.burning_at(tick + 1) is none
}

test "the latches refuse a capsule that's off center, askew, fast or spinning" {
  gentle = Body { heading: pi / 2.0, velocity: Vector { x: 1.5 } }
  expect station.latches(gentle)
  expect not station.latches(Body { ..gentle, position: Vector { y: 0.8 } })
  expect not station.latches(Body { ..gentle, heading: pi / 2.0 + 0.1 })
  expect not station.latches(Body { ..gentle, velocity: Vector { x: 3.0 } })
  expect not station.latches(Body { ..gentle, spin: -0.2 })
}

test "a burn that was due after a crash never begins" {
  capsule = symmetric_capsule(in_order, 1)
  var burns = autopilot.plan(capsule) else panic("it can't be steered")

  // The autopilot takes the approach for weaker than it is, and so fires it far too hard.
  burns[4].strength = 1
  flight = fly(burns, capsule)
  expect flight.outcome is :crashed(_, _)
  expect burns.map(burn => flight.has_begun(burn, last_tick))
    == [true, true, true, true, true, false]
}
