// Capsules for the tests of the rules.
import ./capsule { Capsule }
import ./hull { Hull, NozzleId }
import ./wiring { Pair, Switch, Wiring }

pub const in_order: List<NozzleId> = [0, 1, 2, 3, 4, 5, 6, 7]

pub fn symmetric_capsule(nozzles: [NozzleId], dead: NozzleId) -> Capsule {
  wiring = Wiring.from_nozzles(nozzles, dead) else panic("that isn't a wiring")
  Capsule { hull: Hull.symmetric(), wiring }
}

pub fn pair(one: Switch, other: Switch) -> Pair {
  Pair.between(one, other) else panic("that isn't a pair")
}
