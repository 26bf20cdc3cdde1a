import ../samples { pair }
import ../shipyard { Model }

test "each model without a chart has fuel for as many tests as its summary says" {
  for at, model in Model.all.filter(model => model != :lifeboat) {
    var mission = Mission(Serial { model, number: 7 })
    for fired in pairs { _ = mission.fire(fired) }
    expect mission.readings.size == [8, 7, 6, 6][at] and mission.fuel == 0
    expect mission.refusal(pair(:g, :h)) == Refusal.out_of_fuel
  }
}

test "a pair that's too dear is refused, while cheaper ones still fire" {
  var mission = lifeboat_after("AB AC AH DE EF FG")
  expect mission.refusal(pair(:b, :d)) == Refusal.out_of_fuel
  expect not mission.fire(pair(:b, :d)) and mission.fuel == 4 and mission.has_test_left()
  expect mission.fire(pair(:c, :d)) and mission.fuel == 1 and mission.has_test_left()
  expect mission.fire(pair(:b, :c)) and mission.fuel == 0 and not mission.has_test_left()
  expect mission.refusal(pair(:a, :b)) == Refusal.already_tested
}

test "no test is left if the last unit would only pay for a pair that's been fired" {
  mission = lifeboat_after("AB AC BC DE EF FG AF")
  expect mission.fuel == 1 and not mission.has_test_left()
}

test "a locked pair is refused on a full tank" {
  var mission = lifeboat_after("")
  locked = each(pair(:a, :d), pair(:d, :a))
  expect mission.refusal(locked) == Refusal.locked and not mission.fire(locked)
  expect mission.fuel == 14 and mission.readings.is_empty()
}

test "a Lifeboat's tank agrees with a plain ledger, whatever is fired" (
  number: shipyard.Number,
  tries: List<Pair>,
) {
  var mission = Mission(Serial { model: :lifeboat, number })
  chart = mission.chart else panic("a Lifeboat has a chart")
  var left = chart.par() + 4, bought = List<Pair>()
  for tried in tries + all_pairs {
    for_sale = all_pairs.filter(
      it => not bought.has(it) and chart.price_of(it) is some(price) and price <= left
    )
    expect mission.has_test_left() == not for_sale.is_empty()
    expect mission.fire(tried) == for_sale.has(tried)
    if for_sale.has(tried) and chart.price_of(tried) is some(price) {
      left -= price
      bought.push(tried)
    }

    expect mission.fuel == left and mission.readings.map(reading => reading.pair) == bought
  }

  expect Mission.from_saved(json.encode(mission)) == mission
}
