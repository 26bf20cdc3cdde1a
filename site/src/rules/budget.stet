// What a test costs, and how much fuel there is. The shipyard gives a Lifeboat a chart, and the
// other models none. Once a capsule is built, this is the only place where their rules differ.
// panels/model_look.stet does the same job for the page.
import ./chart { Chart }
import ./shipyard { Model }
import ./wiring { Pair }

// With no chart, it's a unit for each switch. The dead nozzle costs the same, or the gauge would
// give it away.
pub const test_cost = 2

// This many tests are enough for any capsule.
const enough_tests = 6

// This is none if the pair is locked.
pub fn price_on(chart: Chart?, pair: Pair) -> Int? {
  if chart is some(prices) { prices.price_of(pair) } else { test_cost }
}

// The most fuel that a player can spend and still earn the third star.
fn allowance(chart: Chart?) -> Int {
  if chart is some(prices) { prices.par() } else { enough_tests * test_cost }
}

pub fn full_tank(model: Model, chart: Chart?) -> Int { allowance(chart) + model.reserve }

// A player has kept to the allowance so long as the reserve is all still there.
pub fn is_within_allowance(model: Model, fuel_left: Int) -> Bool { fuel_left >= model.reserve }
