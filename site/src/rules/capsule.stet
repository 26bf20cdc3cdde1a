// A hull with its wiring, which together say what each switch does.
import ./effect { Effect, Instrument }
import ./hull { Hull, NozzleId }
import ./wiring { Pair, Switch, Wiring }

pub data Capsule { hull: Hull, wiring: Wiring }

// What the instruments showed when a pair of switches was fired.
pub data Reading { pair: Pair, effect: Effect }

pub fn Capsule.effect_of(self, switch: Switch) -> Effect {
  spec nozzle = @wiring.nozzles[Int(switch)]
  claim if nozzle != @wiring.dead { result == @hull.nozzles[nozzle].effect() }

  @hull.effect_of(@wiring.nozzle_of(switch), @wiring.dead)
}

pub fn Capsule.fire(self, pair: Pair) -> Reading {
  claim result.pair == pair
  claim every dial: Instrument {
    result.effect.on(dial) == @effect_of(pair.first).on(dial) + @effect_of(pair.second).on(dial)
  }

  Reading { pair, effect: @effect_of(pair.first).plus(@effect_of(pair.second)) }
}

pub proof fn no_two_switches_read_alike(capsule: Capsule, one: Switch, other: Switch) {
  claim if one != other {
    any dial: Instrument {
      capsule.effect_of(one).on(dial) != capsule.effect_of(other).on(dial)
    }
  }
}

pub proof fn only_the_dead_nozzle_does_nothing(capsule: Capsule, switch: Switch) {
  claim (capsule.effect_of(switch) == Effect {})
    == (capsule.wiring.nozzle_of(switch) == capsule.wiring.dead)
}
