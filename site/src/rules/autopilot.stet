// The autopilot flies by dead reckoning. It's shown a capsule as the diagram has it, and works out
// all its burns before it starts. It has no sensors, so it never learns of a mistake.
import ./capsule { Capsule }
import ./effect { Effect }
import ./hull { nozzle_count }
import ./wiring { Switch }

// A docking takes one burn in each of the six directions.
pub table Maneuver | title: Str            | direction: Effect {
  turn             | "Turn to the station" | Effect { spin: 1 }
  stop_turn        | "Stop turning"        | Effect { spin: -1 }
  slide            | "Slide into line"     | Effect { sideways: -1 }
  stop_slide       | "Stop sliding"        | Effect { sideways: 1 }
  approach         | "Approach"            | Effect { forward: 1 }
  brake            | "Brake"               | Effect { forward: -1 }
}

pub data Share { switch: Switch, amount: Int }

// Three switches, and how hard to fire each. Three are enough to set three instruments.
pub data Mix { first: Share, second: Share, third: Share }

pub data Burn { maneuver: Maneuver, mix: Mix, strength: Int }

pub fn Mix.shares(self) -> List<Share> { [@first, @second, @third] }

pub fn Mix.effect_on(self, capsule: Capsule) -> Effect {
  capsule.effect_of(@first.switch)
    .times(@first.amount)
    .plus(capsule.effect_of(@second.switch).times(@second.amount))
    .plus(capsule.effect_of(@third.switch).times(@third.amount))
}

// The switches that the burn really uses.
pub fn Burn.switches(self) -> List<Switch> {
  @mix.shares().filter(share => share.amount > 0).map(share => share.switch)
}

// Whether the burn moves this capsule just as was meant: at full strength in the maneuver's
// direction, and not at all in any other.
pub fn Burn.works_on(self, capsule: Capsule) -> Bool {
  @mix.effect_on(capsule) == @maneuver.direction.times(@strength)
}

spec fn is_sound(burn: Burn, believed: Capsule) -> Bool {
  mix = burn.mix

  // A nozzle can only push.
  only_pushes = mix.first.amount >= 0 and mix.second.amount >= 0 and mix.third.amount >= 0
  only_pushes and burn.strength > 0 and burn.works_on(believed)
}

// This is none if the nozzles can't make one of the maneuvers.
pub fn plan(believed: Capsule) -> List<Burn>? {
  claim if result is some(burns) {
    burns.size == Maneuver.all.size and every at, burn in burns {
      burn.maneuver == Maneuver.all[at] and is_sound(burn, believed)
    }
  }

  var burns = List<Burn>()
  for maneuver in Maneuver.all { burns.push(try cheapest_burn(believed, maneuver)) }
  burns
}

fn cheapest_burn(believed: Capsule, maneuver: Maneuver) -> Burn? {
  claim if result is some(burn) { burn.maneuver == maneuver and is_sound(burn, believed) }

  var cheapest: Burn? = none
  for trio in trios {
    burn = solve(believed, maneuver, trio) else continue
    if cheapest is some(best) and best.gas_used() <= burn.gas_used() { continue }
    cheapest = burn
  }

  cheapest
}

// In thousandths, for each unit of the maneuver.
fn Burn.gas_used(self) -> Int { 1000 * @mix.shares().sum(share => share.amount) / @strength }

type Trio = (Switch, Switch, Switch)

const trios = all_trios()

fn all_trios() -> List<Trio> {
  var found = List<Trio>()
  for third in 0..nozzle_count {
    for second in 0..third {
      for first in 0..second {
        found.push((Switch.all[first], Switch.all[second], Switch.all[third]))
      }
    }
  }

  found
}

// Finds by Cramer's rule how hard to fire three switches, so that their side effects cancel.
fn solve(believed: Capsule, maneuver: Maneuver, trio: Trio) -> Burn? {
  claim if result is some(burn) { burn.maneuver == maneuver and is_sound(burn, believed) }

  (a, b, c) = (believed.effect_of(trio.0), believed.effect_of(trio.1), believed.effect_of(trio.2))
  (first, second, third, strength) = try weigh(a, b, c, maneuver.direction)
  mix = Mix {
    first: Share { switch: trio.0, amount: first },
    second: Share { switch: trio.1, amount: second },
    third: Share { switch: trio.2, amount: third },
  }

  Burn { maneuver, mix, strength }
}

// How much of a, b and c add up to a multiple of what's wanted, and which multiple that is.
fn weigh(a: Effect, b: Effect, c: Effect, wanted: Effect) -> (Int, Int, Int, Int)? {
  claim if result is some((x, y, z, multiple)) {
    x >= 0
      and y >= 0
      and z >= 0
      and multiple > 0
      and a.times(x).plus(b.times(y)).plus(c.times(z)) == wanted.times(multiple)
  }

  whole = determinant(a, b, c)
  (x, y, z) = (determinant(wanted, b, c), determinant(a, wanted, c), determinant(a, b, wanted))
  if whole > 0 and x >= 0 and y >= 0 and z >= 0 { return (x, y, z, whole) }
  if whole < 0 and x <= 0 and y <= 0 and z <= 0 { return (-x, -y, -z, -whole) }
  none
}

fn determinant(a: Effect, b: Effect, c: Effect) -> Int {
  a.sideways * (b.forward * c.spin - b.spin * c.forward)
    - a.forward * (b.sideways * c.spin - b.spin * c.sideways)
    + a.spin * (b.sideways * c.forward - b.forward * c.sideways)
}
