// What follows from the readings. No code here is told the real wiring.
import ./capsule { Capsule, Reading }
import ./effect { Effect }
import ./hull { Hull, NozzleId, nozzle_count }
import ./wiring { Pair, Switch }

// One way that a reading could have come about.
pub type Cause = both(NozzleId, NozzleId) | with_dead(NozzleId)

spec fn explains(cause: Cause, hull: Hull, shown: Effect) -> Bool {
  match cause {
    :both(one, other) =>
      one < other and hull.nozzles[one].effect().plus(hull.nozzles[other].effect()) == shown
    :with_dead(one) => hull.nozzles[one].effect() == shown
  }
}

// Whether the search below has passed this cause, by the time that it comes to these two nozzles.
spec fn was_tried(cause: Cause, first: Int, second: Int) -> Bool {
  match cause {
    :both(one, other) => one < first or (one == first and other < second)
    :with_dead(one) => one < first or (one == first and one < second)
  }
}

pub fn causes_of(hull: Hull, shown: Effect) -> List<Cause> {
  claim every cause: Cause { result.has(cause) == explains(cause, hull, shown) }

  var causes = List<Cause>()
  for first in 0..nozzle_count {
    invariant every cause: Cause {
      causes.has(cause) == (explains(cause, hull, shown) and was_tried(cause, first, first))
    }

    alone = hull.nozzles[first].effect()
    if alone == shown { causes.push(:with_dead(first)) }
    for second in first + 1..nozzle_count {
      invariant every cause: Cause {
        causes.has(cause) == (explains(cause, hull, shown) and was_tried(cause, first, second))
      }

      if alone.plus(hull.nozzles[second].effect()) == shown { causes.push(:both(first, second)) }
    }
  }

  causes
}

// Ground control never leaves out what really happened.
pub proof fn the_real_cause_is_listed(real: Capsule, pair: Pair) {
  spec one = real.wiring.nozzle_of(pair.first)
  spec other = real.wiring.nozzle_of(pair.second)
  spec causes = causes_of(real.hull, real.fire(pair).effect)
  claim if one == real.wiring.dead {
    causes.has(:with_dead(other))
  } else if other == real.wiring.dead {
    causes.has(:with_dead(one))
  } else {
    causes.has(:both(one, other)) or causes.has(:both(other, one))
  }
}

// How many wirings would give all these readings. With no readings that's 8! × 8.
pub fn count_wirings(hull: Hull, readings: [Reading]) -> Int {
  tested = Switch.all.filter(switch => readings.any(reading => reading.pair.has(switch)))
  var count = 0
  for dead in 0..nozzle_count {
    effects = List.filled_by(nozzle_count, nozzle => hull.effect_of(nozzle, dead))
    var places = List<NozzleId?>.filled(nozzle_count, none)
    count += count_placings(effects, readings, tested, edit places)
  }

  // The switches that were never fired can take the other nozzles in any order.
  for choices in 1..=nozzle_count - tested.size { count *= choices }
  count
}

// Tries each free nozzle for the first of the switches, and goes on to the rest.
fn count_placings(
  effects: [Effect],
  readings: [Reading],
  switches: [Switch],
  edit places: List<NozzleId?>,
) -> Int {
  switch = switches.first() else return 1
  var count = 0
  for nozzle in 0..nozzle_count {
    if places.has(nozzle) { continue }
    places[Int(switch)] = nozzle
    if readings.all(reading => could_fit(effects, places, reading)) {
      count += count_placings(effects, readings, switches[1..], edit places)
    }

    places[Int(switch)] = none
  }

  count
}

fn could_fit(effects: [Effect], places: [NozzleId?], reading: Reading) -> Bool {
  first = places[Int(reading.pair.first)] else return true
  second = places[Int(reading.pair.second)] else return true
  effects[first].plus(effects[second]) == reading.effect
}
