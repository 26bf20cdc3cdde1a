// Which switch goes to which nozzle. A capsule's secret and a finished diagram are both wirings.
import json { Json }
import ./hull { NozzleId, nozzle_count }

pub table Switch | letter: Str {
  a              | "A"
  b              | "B"
  c              | "C"
  d              | "D"
  e              | "E"
  f              | "F"
  g              | "G"
  h              | "H"
}

// Two different switches. They're kept in order, so that A + B and B + A are the same pair.
pub data Pair { first: Switch, second: Switch } where Int(first) < Int(second)

pub fn Pair.between(one: Switch, other: Switch) -> Pair? {
  if Int(one) < Int(other) { return Pair { first: one, second: other } }
  if Int(other) < Int(one) { return Pair { first: other, second: one } }
  none
}

// These go A + B, A + C, B + C, A + D and so on.
pub const all_pairs: List<Pair> =
  Switch.all.flat_map(second => Switch.all[..Int(second)].map(first => Pair { first, second }))

pub const pair_count = 28

// Where the pair comes in `all_pairs`.
pub fn Pair.index(self) -> Int {
  claim 0 <= result < pair_count and all_pairs[result] == self

  Int(@second) * (Int(@second) - 1) / 2 + Int(@first)
}

pub fn Pair.name(self) -> Text { "{@first.letter} + {@second.letter}" }
pub fn Pair.letters(self) -> Text { "{@first.letter}{@second.letter}" }
pub fn Pair.has(self, switch: Switch) -> Bool { @first == switch or @second == switch }

// `nozzles` has each switch's nozzle, in the order of the switches.
pub type Wiring { pub readonly nozzles: List<NozzleId>, pub readonly dead: NozzleId }
  // Each switch controls exactly one nozzle, and no two switches share one.
  claim @nozzles.size == nozzle_count
  claim every later in 0..nozzle_count {
    every earlier in 0..later { @nozzles[earlier] != @nozzles[later] }
  }

pub Wiring is Json

// This is none unless every switch has a nozzle of its own.
pub fn Wiring.from_nozzles(nozzles: [NozzleId], dead: NozzleId) -> Wiring? {
  if nozzles.size != nozzle_count { return none }
  for later in 0..nozzle_count {
    if nozzles[..later].has(nozzles[later]) { return none }
  }

  Wiring { nozzles, dead }
}

pub fn Wiring.nozzle_of(self, switch: Switch) -> NozzleId { @nozzles[Int(switch)] }

pub fn Wiring.switch_of(self, nozzle: NozzleId) -> Switch {
  Switch.all.first_where(switch => @nozzle_of(switch) == nozzle)
    else panic("every nozzle has a switch")
}

// Eight switches with a nozzle each leave none of the eight nozzles over.
pub proof fn every_nozzle_has_a_switch(wiring: Wiring, nozzle: NozzleId) {
  claim wiring.nozzles.has(nozzle)

  pigeonhole_in_range(wiring.nozzles, id => id, 0, nozzle_count)
}
