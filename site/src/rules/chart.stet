// A Lifeboat's chart: which pairs are locked, what the others cost, and the par that follows.
import json { Json }
import ./survey { Group, Survey, Switches, groups_within }
import ./wiring { Pair, pair_count }

pub const lock_count = 6
pub const highest_price = 5

pub type Price = Int where 1 <= it <= highest_price

// These are in the order of `all_pairs`, with none for a pair that's locked.
type Prices = List<Price?> where it.size == pair_count

pub type Chart { prices: Prices }
  claim @prices.count(price => price is none) == lock_count
  // Every chart has a survey.
  claim search(@prices) is not none

pub Chart is Json

// This is none unless it covers every pair, locks just six, and has a survey.
pub fn Chart.from_prices(listed: List<Price?>) -> Chart? {
  prices = try Prices.of(listed)
  if prices.count(price => price is none) != lock_count or search(prices) is none { return none }
  Chart { prices }
}

// This is none if the pair is locked.
pub fn Chart.price_of(self, pair: Pair) -> Price? { @prices[pair.index()] }

pub fn Chart.par(self) -> Int {
  claim @cheapest_survey().links_all() and survey_price(@prices, @cheapest_survey()) == result
  claim every rival: Survey {
    if rival.links_all() and survey_price(@prices, rival) is some(price) { result <= price }
  }

  @cheapest().1
}

pub fn Chart.cheapest_survey(self) -> Survey { @cheapest().0 }

fn Chart.cheapest(self) -> (Survey, Int) { search(@prices) else panic("every chart has a survey") }

fn group_price(prices: Prices, group: Group) -> Int? {
  (try prices[group.first.index()])
    + (try prices[group.second.index()])
    + (try prices[group.third.index()])
}

// Par is reckoned in the prices that the player pays.
pub proof fn a_group_costs_what_its_pairs_do(chart: Chart, group: Group) {
  spec parts =
    (chart.price_of(group.first), chart.price_of(group.second), chart.price_of(group.third))
  claim match parts {
    (some(first), some(second), some(third)) =>
      group_price(chart.prices, group) == first + second + third
    else => group_price(chart.prices, group) is none
  }
}

spec fn survey_price(prices: Prices, survey: Survey) -> Int? {
  (try group_price(prices, survey.one)) + (try group_price(prices, survey.other))
}

// Whether what's been found costs no more than a rival, which has no price if it's locked.
spec fn is_no_dearer<T>(found: (T, Int)?, rival_price: Int?) -> Bool {
  if rival_price is some(price) { found is some((_, least)) and least <= price } else { true }
}

// A cheapest survey, with its price. This tries each way to halve the switches, and links each half
// as cheaply as it can.
fn search(prices: Prices) -> (Survey, Int)? {
  claim if result is some((found, price)) {
    found.links_all() and survey_price(prices, found) == price
  }

  claim every rival: Survey {
    if rival.links_all() { is_no_dearer(result, survey_price(prices, rival)) }
  }

  var cheapest: (Survey, Int)? = none

  // The halves are alike, so H can always go in the second.
  for bits in 0..128 {
    invariant every rival: Survey {
      if rival.links_all() and (rival.one.switches() < bits or rival.other.switches() < bits) {
        is_no_dearer(cheapest, survey_price(prices, rival))
      }
    }

    half = u8(bits)
    if half.count_ones() != 4 { continue }
    (one, one_price) = cheapest_group(prices, half) else continue
    (other, other_price) = cheapest_group(prices, ~half) else continue
    price = one_price + other_price
    if cheapest is some((_, least)) and least <= price { continue }
    cheapest = (Survey { one, other }, price)
  }

  cheapest
}

// This is none unless the group is unlocked, and links just these four switches.
fn link_price(prices: Prices, half: Switches, group: Group) -> Int? {
  if group.links_four() and group.switches() == half { group_price(prices, group) } else { none }
}

// The cheapest three pairs that link these four switches, with their price.
fn cheapest_group(prices: Prices, half: Switches) -> (Group, Int)? {
  claim if result is some((found, price)) { link_price(prices, half, found) == price }
  claim every rival: Group { is_no_dearer(result, link_price(prices, half, rival)) }

  groups = groups_within(half)
  var cheapest: (Group, Int)? = none
  for at, group in groups {
    invariant every rival in groups[..at] {
      is_no_dearer(cheapest, link_price(prices, half, rival))
    }

    price = link_price(prices, half, group) else continue
    if cheapest is some((_, least)) and least <= price { continue }
    cheapest = (group, price)
  }

  cheapest
}
