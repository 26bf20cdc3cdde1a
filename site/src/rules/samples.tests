// Capsules and charts for the tests of the rules.
import ./capsule { Capsule }
import ./chart { Chart, Price }
import ./hull { Hull, NozzleId }
import ./wiring { Pair, Switch, Wiring, all_pairs }

pub const in_order: List<NozzleId> = [0, 1, 2, 3, 4, 5, 6, 7]

pub fn symmetric_capsule(nozzles: [NozzleId], dead: NozzleId) -> Capsule {
  wiring = Wiring.from_nozzles(nozzles, dead) else panic("that isn't a wiring")
  Capsule { hull: Hull.symmetric(), wiring }
}

pub fn pair(one: Switch, other: Switch) -> Pair {
  Pair.between(one, other) else panic("that isn't a pair")
}

// Reads pairs that are written as "AB CD".
pub fn pairs_of(names: Str) -> List<Pair> {
  names.words().list().map(name => pair(Switch.all[name[0] - 'A'], Switch.all[name[1] - 'A']))
}

// Par is 10 here, although the six cheapest pairs come to 8.
pub fn sample_chart() -> Chart {
  var prices = List<Price?>.filled(all_pairs.size, 5)
  for locked in pairs_of("AD AE BF CG DH EH") { prices[locked.index()] = none }
  for (names, price) in [("AB AC BC DE", 1), ("EF FG", 2), ("AH CD GH", 3)] {
    for priced in pairs_of(names) { prices[priced.index()] = price }
  }

  Chart.from_prices(prices) else panic("that isn't a chart")
}
