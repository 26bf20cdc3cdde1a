// A Lifeboat's chart: which pairs are locked, what the others cost, and the par that follows.
import json { Json }
import ./survey { Group, Survey, Switches, switches_of }
import ./wiring { Pair, all_pairs, pair_count }

pub const lock_count = 6
pub const highest_price = 5

pub type Price = Int where 1 <= it <= highest_price

// `prices` is in the order of `all_pairs`, with none for a pair that's locked.
pub type Chart { prices: List<Price?> }
  claim @prices.size == pair_count and @prices.count(price => price is none) == lock_count

pub Chart is Json

// This is none unless it covers every pair, and locks just six.
pub fn Chart.from_prices(prices: [Price?]) -> Chart? {
  if prices.size != pair_count or prices.count(price => price is none) != lock_count { return none }
  Chart { prices }
}

// This is none if the pair is locked.
pub fn Chart.price_of(self, pair: Pair) -> Price? { @prices[pair.index()] }

fn Chart.group_price(self, group: Group) -> Int? {
  (try @price_of(group.first)) + (try @price_of(group.second)) + (try @price_of(group.third))
}

fn Chart.survey_price(self, survey: Survey) -> Int? {
  (try @group_price(survey.one)) + (try @group_price(survey.other))
}

pub fn Chart.par(self) -> Int {
  claim @cheapest_survey().links_all() and @survey_price(@cheapest_survey()) == result
  claim every rival: Survey {
    if rival.links_all() and @survey_price(rival) is some(price) { result <= price }
  }

  @survey_price(@cheapest_survey()) else panic("a survey has no locked pair")
}

// Tries each way to halve the switches, linking each half as cheaply as it can be.
pub fn Chart.cheapest_survey(self) -> Survey {
  var cheapest: (Survey, Int)? = none
  for bits in 0..128 {
    half = u8(bits)
    if half.count_ones() != 4 { continue }
    one = @cheapest_group(half) else continue
    other = @cheapest_group(~half) else continue
    price = one.1 + other.1
    if cheapest is some((_, least)) and least <= price { continue }
    cheapest = (Survey { one: one.0, other: other.0 }, price)
  }

  // Any 22 pairs include a chain through all eight switches, which can be cut in the middle.
  (cheapest else panic("six locks always leave a survey")).0
}

// The cheapest three pairs that link these four switches, with their price.
fn Chart.cheapest_group(self, half: Switches) -> (Group, Int)? {
  inside = all_pairs.filter(pair => (switches_of(pair) & ~half) == 0)
  var cheapest: (Group, Int)? = none
  for first in inside {
    for second in inside {
      for third in inside {
        group = Group { first, second, third }
        price = @group_price(group) else continue
        if cheapest is some((_, least)) and least <= price { continue }
        if group.links_four() { cheapest = (group, price) }
      }
    }
  }

  cheapest
}
