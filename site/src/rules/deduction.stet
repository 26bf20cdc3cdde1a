// What follows from the readings. No code here is told the real wiring.
import ./capsule { Capsule, Reading }
import ./diagram { Diagram, Label, labels }
import ./effect { Effect }
import ./hull { Hull, NozzleId, nozzle_count }
import ./wiring { Pair, Switch, Wiring }

// One way that a reading could have come about.
pub type Cause = both(NozzleId, NozzleId) | with_dead(NozzleId)

spec fn explains(cause: Cause, hull: Hull, shown: Effect) -> Bool {
  match cause {
    :both(one, other) =>
      one < other and hull.nozzles[one].effect().plus(hull.nozzles[other].effect()) == shown
    :with_dead(one) => hull.nozzles[one].effect() == shown
  }
}

// Whether the search below has passed this cause, by the time that it comes to these two nozzles.
spec fn was_tried(cause: Cause, first: Int, second: Int) -> Bool {
  match cause {
    :both(one, other) => one < first or (one == first and other < second)
    :with_dead(one) => one < first or (one == first and one < second)
  }
}

pub fn causes_of(hull: Hull, shown: Effect) -> List<Cause> {
  claim every cause: Cause { result.has(cause) == explains(cause, hull, shown) }

  var causes = List<Cause>()
  for first in 0..nozzle_count {
    invariant every cause: Cause {
      causes.has(cause) == (explains(cause, hull, shown) and was_tried(cause, first, first))
    }

    alone = hull.nozzles[first].effect()
    if alone == shown { causes.push(:with_dead(first)) }
    for second in first + 1..nozzle_count {
      invariant every cause: Cause {
        causes.has(cause) == (explains(cause, hull, shown) and was_tried(cause, first, second))
      }

      if alone.plus(hull.nozzles[second].effect()) == shown { causes.push(:both(first, second)) }
    }
  }

  causes
}

// Ground control never leaves out what really happened.
pub proof fn the_real_cause_is_listed(real: Capsule, pair: Pair) {
  spec one = real.wiring.nozzle_of(pair.first)
  spec other = real.wiring.nozzle_of(pair.second)
  spec causes = causes_of(real.hull, real.fire(pair).effect)
  claim if one == real.wiring.dead {
    causes.has(:with_dead(other))
  } else if other == real.wiring.dead {
    causes.has(:with_dead(one))
  } else {
    causes.has(:both(one, other)) or causes.has(:both(other, one))
  }
}

// How many wirings would give all these readings. With no readings that's 8! × 8.
pub fn count_wirings(hull: Hull, readings: [Reading]) -> Int {
  tested = Switch.all.filter(switch => readings.any(reading => reading.pair.has(switch)))
  var count = 0
  for dead in 0..nozzle_count {
    effects = List.filled_by(nozzle_count, nozzle => hull.effect_of(nozzle, dead))
    var places = List<NozzleId?>.filled(nozzle_count, none)
    count += count_completions(effects, readings, tested, edit places)
  }

  // The switches that were never fired can take the other nozzles in any order.
  for choices in 1..=nozzle_count - tested.size { count *= choices }
  count
}

// How many ways there are to give these switches free nozzles, and still fit the readings.
//
// This and `find_wiring` both search the wirings, and are kept apart for speed. This one runs after
// every test and has to visit every fit, so it edits a bare list of places, with each nozzle's
// effect worked out beforehand. Counting on a Diagram was measured at over twice the work.
fn count_completions(
  effects: [Effect],
  readings: [Reading],
  switches: [Switch],
  edit places: List<NozzleId?>,
) -> Int {
  switch = switches.first() else return 1
  var count = 0
  for nozzle in 0..nozzle_count {
    if places.has(nozzle) { continue }
    places[Int(switch)] = nozzle
    if readings.all(reading => could_fit(effects, places, reading)) {
      count += count_completions(effects, readings, switches[1..], edit places)
    }

    places[Int(switch)] = none
  }

  count
}

fn could_fit(effects: [Effect], places: [NozzleId?], reading: Reading) -> Bool {
  first = places[Int(reading.pair.first)] else return true
  second = places[Int(reading.pair.second)] else return true
  effects[first].plus(effects[second]) == reading.effect
}

// Whether a capsule that's wired this way would give all these readings.
pub spec fn fits(wiring: Wiring, hull: Hull, readings: [Reading]) -> Bool {
  every reading in readings { Capsule { hull, wiring }.fire(reading.pair) == reading }
}

// The nozzle that a label is on in every wiring that fits the readings, if there is one.
pub fn settled_nozzle(hull: Hull, readings: [Reading], label: Label) -> NozzleId? {
  claim if result is some(nozzle) {
    every wiring: Wiring {
      if fits(wiring, hull, readings) { label.nozzle_in(wiring) == nozzle }
    }
  }

  claim if result is none {
    every one: Wiring {
      if fits(one, hull, readings) {
        any other: Wiring {
          fits(other, hull, readings) and label.nozzle_in(other) != label.nozzle_in(one)
        }
      }
    }
  }

  found = label.nozzle_in(try find_wiring(hull, readings, Diagram()))
  for nozzle in 0..nozzle_count {
    if nozzle == found { continue }
    var rival = Diagram()
    rival.move(label, nozzle)
    if find_wiring(hull, readings, rival) is not none { return none }
  }

  found
}

// Whether the wiring has each label that's on the sketch in the same place.
spec fn follows(wiring: Wiring, sketch: Diagram) -> Bool {
  every label: Label {
    if sketch.place_of(label) is some(nozzle) { label.nozzle_in(wiring) == nozzle }
  }
}

// A way to finish the sketch that fits the readings, if there is one.
//
// Unlike `count_completions`, this stops at the first fit, so it can afford a Diagram. It needs one
// too: a sketch may pin any label, even DEAD, and the proof rests on what `Diagram.move` claims.
fn find_wiring(hull: Hull, readings: [Reading], sketch: Diagram) -> Wiring? {
  claim if result is some(found) { fits(found, hull, readings) and follows(found, sketch) }
  claim if result is none {
    every wiring: Wiring {
      not (fits(wiring, hull, readings) and follows(wiring, sketch))
    }
  }

  if sketch.dead is not none
      and readings.any(
        reading => sketch.predict(hull, reading.pair) is some(effect) and effect != reading.effect
      ) {
    return none
  }

  label = next_to_try(readings, sketch) else return sketch.to_wiring()
  for nozzle in 0..nozzle_count {
    invariant every wiring: Wiring {
      if fits(wiring, hull, readings) and follows(wiring, sketch) {
        label.nozzle_in(wiring) >= nozzle
      }
    }

    if label != :dead and sketch.switch_at(nozzle) is not none { continue }
    var tried = copy sketch
    tried.move(label, nozzle)
    if find_wiring(hull, readings, tried) is some(found) { return found }
  }

  none
}

// The dead tag and the fired switches come first, so that a wrong guess soon meets a reading.
fn next_to_try(readings: [Reading], sketch: Diagram) -> Label? {
  claim if result is some(label) { sketch.place_of(label) is none }
  claim if result is none {
    every label: Label { sketch.place_of(label) is not none }
  }

  if sketch.dead is none { return :dead }
  for reading in readings {
    for switch in [reading.pair.first, reading.pair.second] {
      if sketch.place_of(:letter(switch)) is none { return :letter(switch) }
    }
  }

  labels.first_where(label => sketch.place_of(label) is none)
}
