import random
import ./samples { pairs_of, sample_chart }
import ./wiring { all_pairs }

// A slow model, which shares nothing with the search: every survey that costs `budget` or less.
pub fn surveys_within(chart: Chart, budget: Int) -> List<List<Pair>> {
  choices(chart, all_pairs, 6, budget).filter(pairs => makes_two_fours(pairs))
}

// Every way to buy so many of these pairs.
fn choices(chart: Chart, pairs: [Pair], count: Int, budget: Int) -> List<List<Pair>> {
  if budget < count { return [] }
  if count == 0 { return [[]] }
  var found = List<List<Pair>>()
  for at, last in pairs {
    price = chart.price_of(last) else continue
    for rest in choices(chart, pairs[..at], count - 1, budget - price) { found.push(rest + [last]) }
  }

  found
}

// Each switch starts in a group of its own, and each pair merges two groups.
fn makes_two_fours(pairs: [Pair]) -> Bool {
  var groups = [0, 1, 2, 3, 4, 5, 6, 7]
  for pair in pairs {
    (kept, merged) = (groups[Int(pair.first)], groups[Int(pair.second)])
    for edit group in groups {
      if group == merged { group = kept }
    }
  }

  groups.all(group => groups.count(other => other == group) == 4)
}

fn in_order(pairs: [Pair]) -> List<Pair> { pairs.sorted_by(pair => pair.index()) }

test "par is the cheapest survey's price, and not that of the six cheapest pairs" {
  chart = sample_chart()
  cheapest = ["AB AC", "AB BC", "AC BC"].map(two => pairs_of("{two} DE EF FG AH"))
  expect chart.par() == 10 and surveys_within(chart, 10) == cheapest
  expect cheapest.has(in_order(chart.cheapest_survey().pairs()))
  expect choices(chart, all_pairs, 6, 8) == [pairs_of("AB AC BC DE EF FG")]
}

fn expect_true_par(chart: Chart) {
  expect surveys_within(chart, chart.par() - 1).is_empty()
  expect surveys_within(chart, chart.par()).has(in_order(chart.cheapest_survey().pairs()))
}

test "on any chart, par agrees with trying every six pairs" (seed: Int, lowest: Price) {
  var rng = random.new(seed)
  var prices = List<Price?>.filled(6, none)
  for _ in 0..22 { prices.push(lowest + rng.below(6 - lowest)) }
  rng.shuffle(edit prices)
  expect_true_par(Chart { prices })
}

test "there's a survey even when the locks crowd round one switch, or four" {
  locks = pairs_of(each("AB AC AD AE AF AG", "BH CH DH EH FH GH", "AB AC AD BC BD CD"))
  chart = Chart { prices: all_pairs.map(pair => if locks.has(pair) { none } else { Price.of(5) }) }
  expect chart.par() == 30
  expect_true_par(chart)
}

test "a chart has 28 pairs, of which just six are locked" {
  (locked, open) = each((5, 23), (7, 21), (6, 21), (6, 23), (6, 22))
  prices = List<Price?>.filled(locked, none) + List<Price?>.filled(open, 1)
  expect (Chart.from_prices(prices) is not none) == (locked == 6 and open == 22)
}
