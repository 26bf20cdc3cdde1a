// What follows from the readings. Nothing here is told the real wiring.
import ./capsule { Reading }
import ./effect { Effect }
import ./hull { Hull, NozzleId, nozzle_count }
import ./wiring { Switch }

// One way that a reading could have come about.
pub type Cause = both(NozzleId, NozzleId) | with_dead(NozzleId)

pub fn causes_of(hull: Hull, shown: Effect) -> List<Cause> {
  var causes = List<Cause>()
  for first in 0..nozzle_count {
    alone = hull.nozzles[first].effect()
    if alone == shown { causes.push(:with_dead(first)) }
    for second in first + 1..nozzle_count {
      if alone.plus(hull.nozzles[second].effect()) == shown { causes.push(:both(first, second)) }
    }
  }

  causes
}

// How many wirings would give all these readings. With no readings that's 8! × 8.
pub fn count_wirings(hull: Hull, readings: [Reading]) -> Int {
  tested = Switch.all.filter(switch => readings.any(reading => reading.pair.has(switch)))
  var count = 0
  for dead in 0..nozzle_count {
    effects = List.filled_by(nozzle_count, nozzle => hull.effect_of(nozzle, dead))
    var places = List<NozzleId?>.filled(nozzle_count, none)
    count += count_placings(effects, readings, tested, edit places)
  }

  // The switches that were never fired can take the other nozzles in any order.
  for choices in 1..=nozzle_count - tested.size { count *= choices }
  count
}

// Tries each free nozzle for the first of the switches, and goes on to the rest.
fn count_placings(
  effects: [Effect],
  readings: [Reading],
  switches: [Switch],
  edit places: List<NozzleId?>,
) -> Int {
  switch = switches.first() else return 1
  var count = 0
  for nozzle in 0..nozzle_count {
    if places.has(nozzle) { continue }
    places[Int(switch)] = nozzle
    if readings.all(reading => could_fit(effects, places, reading)) {
      count += count_placings(effects, readings, switches[1..], edit places)
    }

    places[Int(switch)] = none
  }

  count
}

fn could_fit(effects: [Effect], places: [NozzleId?], reading: Reading) -> Bool {
  first = places[Int(reading.pair.first)] else return true
  second = places[Int(reading.pair.second)] else return true
  effects[first].plus(effects[second]) == reading.effect
}
