// A survey is six pairs that link the eight switches into two groups of four.
import ./wiring { Pair, Switch }

// A set of switches, with a bit for each.
pub type Switches = u8

fn bit(switch: Switch) -> Switches { u8(1) << Int(switch) }

pub fn switches_of(pair: Pair) -> Switches { bit(pair.first) | bit(pair.second) }

pub data Group { first: Pair, second: Pair, third: Pair }

pub fn Group.pairs(self) -> List<Pair> { [@first, @second, @third] }

pub fn Group.switches(self) -> Switches {
  switches_of(@first) | switches_of(@second) | switches_of(@third)
}

// Three different pairs that touch just four switches form a chain or a fan, so they link them.
pub fn Group.links_four(self) -> Bool {
  @first != @second and @first != @third and @second != @third and @switches().count_ones() == 4
}

pub data Survey { one: Group, other: Group }

pub fn Survey.pairs(self) -> List<Pair> { @one.pairs() + @other.pairs() }

pub spec fn Survey.links_all(self) -> Bool {
  @one.links_four() and @other.links_four() and @other.switches() == ~@one.switches()
}
