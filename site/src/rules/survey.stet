// A survey is six pairs that link the eight switches into two groups of four.
import ./wiring { Pair, Switch, all_pairs }

// A set of switches, with a bit for each.
pub type Switches = u8

fn bit(switch: Switch) -> Switches { u8(1) << Int(switch) }

fn switches_of(pair: Pair) -> Switches { bit(pair.first) | bit(pair.second) }

fn pairs_within(switches: Switches) -> List<Pair> {
  claim every pair: Pair { result.has(pair) == ((switches_of(pair) & ~switches) == 0) }

  all_pairs.filter(pair => (switches_of(pair) & ~switches) == 0)
}

pub data Group { first: Pair, second: Pair, third: Pair }

pub fn Group.pairs(self) -> List<Pair> { [@first, @second, @third] }

spec fn Group.has(self, switch: Switch) -> Bool {
  @first.has(switch) or @second.has(switch) or @third.has(switch)
}

pub fn Group.switches(self) -> Switches {
  claim every switch: Switch { ((result >> Int(switch)) & 1 == 1) == @has(switch) }

  switches_of(@first) | switches_of(@second) | switches_of(@third)
}

// As with a pair's switches, there's one way to write three different pairs.
fn Group.is_in_order(self) -> Bool { @first.index() < @second.index() < @third.index() }

// Three different pairs that touch just four switches form a chain or a fan, so they link them.
pub fn Group.links_four(self) -> Bool { @is_in_order() and @switches().count_ones() == 4 }

// Every three pairs that touch only these switches, whether or not they link them.
pub fn groups_within(switches: Switches) -> List<Group> {
  claim every group: Group {
    if group.is_in_order() and group.switches() == switches { result.has(group) }
  }

  inside = pairs_within(switches)
  prove every group: Group {
    if group.switches() == switches {
      inside.has(group.first) and inside.has(group.second) and inside.has(group.third)
    }
  } by {
    lies_within(group)
  }

  groups_from(inside)
}

fn groups_from(pairs: [Pair]) -> List<Group> {
  claim every group: Group {
    if group.is_from(pairs, pairs, pairs) { result.has(group) }
  }

  var groups = List<Group>()
  for row, first in pairs {
    for column, second in pairs {
      invariant every group: Group {
        if group.is_from(pairs[..row], pairs, pairs)
            or group.is_from([first], pairs[..column], pairs) {
          groups.has(group)
        }
      }

      if first.index() >= second.index() { continue }
      thirds = pairs.filter(third => second.index() < third.index())
      groups += thirds.map(third => Group { first, second, third })
    }
  }

  groups
}

spec fn Group.is_from(self, firsts: [Pair], seconds: [Pair], thirds: [Pair]) -> Bool {
  @is_in_order() and firsts.has(@first) and seconds.has(@second) and thirds.has(@third)
}

proof fn lies_within(group: Group) {
  claim (switches_of(group.first) & ~group.switches()) == 0
  claim (switches_of(group.second) & ~group.switches()) == 0
  claim (switches_of(group.third) & ~group.switches()) == 0
}

pub data Survey { one: Group, other: Group }

pub fn Survey.pairs(self) -> List<Pair> { @one.pairs() + @other.pairs() }

pub spec fn Survey.links_all(self) -> Bool {
  @one.links_four() and @other.links_four() and @other.switches() == ~@one.switches()
}
