// Builds capsules. A serial number always gives the same one, so a puzzle can be passed on.
import random { Rng }
import ./autopilot
import ./capsule { Capsule }
import ./chart { Chart, Price, highest_price, lock_count }
import ./effect { Effect }
import ./hull { Hull, NozzleId, all_nozzles, nozzle_count }
import ./nozzle { Mount, Nozzle, Side }
import ./wiring { Wiring, pair_count }

pub type Layout = symmetric | lopsided | canted

// `reserve` is the fuel that the tank holds beyond six tests, or beyond a chart's par.
pub table Model | title: Str  | layout: Layout | reserve: Int | has_figures: Bool | summary: Str {
  trainer       | "Trainer"   | :symmetric     | 4            | true              | "A textbook layout, and fuel for eight tests"
  freighter     | "Freighter" | :lopsided      | 2            | true              | "Lopsided, with fuel for seven tests"
  prototype     | "Prototype" | :canted        | 0            | true              | "Slanted nozzles, and fuel for six tests"
  derelict      | "Derelict"  | :canted        | 0            | false             | "Six tests, and the diagram’s figures have faded"
  lifeboat      | "Lifeboat"  | :canted        | 4            | true              | "Priced and locked pairs, so plan your tests"
}

// Such a model is built with a chart, and a hull that suits any survey.
pub fn Model.has_chart(self) -> Bool { self == :lifeboat }

pub const highest_number = 9999
pub type Number = Int where 1 <= it <= highest_number

pub data Serial { model: Model, number: Number }

pub fn Serial.title(self) -> Text { "{@model.title} {@number}" }

// A serial as it's written in a link, such as "freighter-42".
pub fn Serial.slug(self) -> Text { "{@model.name}-{@number}" }

pub fn Serial.from_slug(slug: Str) -> Serial? {
  (name, some(digits)) = slug.cut('-') else return none
  Serial { model: try Model.from_name(name), number: try Number.of(try digits.to_int()) }
}

pub fn build(serial: Serial) -> Capsule {
  var rng = random.stream(serial.number, Int(serial.model))
  hull = design_hull(serial.model, edit rng)
  var nozzles = copy all_nozzles
  rng.shuffle(edit nozzles)
  wire(hull, nozzles, rng.below(nozzle_count))
}

// The models' streams count up from 0.
const chart_stream = -1

// A chart is drawn without a look at the capsule, so it's no clue to the wiring.
pub fn chart_for(serial: Serial) -> Chart? {
  claim (result is not none) == serial.model.has_chart()

  if not serial.model.has_chart() { return none }
  var rng = random.stream(serial.number, chart_stream)
  var prices = List<Price?>.filled(lock_count, none)
  for _ in lock_count..pair_count { prices.push(rng.between(1, highest_price)) }
  rng.shuffle(edit prices)
  Chart.from_prices(prices) else panic("shuffling keeps the six locks")
}

fn wire(hull: Hull, nozzles: [NozzleId], dead: NozzleId) -> Capsule {
  Capsule { hull, wiring: Wiring.from_nozzles(nozzles, dead) else panic("a nozzle is repeated") }
}

// Draws layouts until one passes inspection.
fn design_hull(model: Model, edit rng: Rng) -> Hull {
  layout = model.layout
  if layout == :symmetric { return Hull.symmetric() }
  mounts = Mount.all.filter(mount => layout == :canted or not mount.is_canted())
  loop {
    nozzles = pick_side(:left, mounts, edit rng) + pick_side(:right, mounts, edit rng)
    hull = Hull.from_nozzles(nozzles) else continue
    if model.has_chart() and not suits_any_survey(hull) { continue }
    if has_layout(hull, layout) and is_fair(hull) and is_steerable(hull) { return hull }
  }
}

fn pick_side(side: Side, mounts: [Mount], edit rng: Rng) -> List<Nozzle> {
  rng.sample(mounts, nozzle_count / 2)
    .sorted_by(mount => Int(mount))
    .map(mount => Nozzle { side, mount })
}

fn has_layout(hull: Hull, layout: Layout) -> Bool {
  mounts = hull.nozzles.map(nozzle => nozzle.mount)
  is_symmetric = mounts[..nozzle_count / 2] == mounts[nozzle_count / 2..]
  match layout {
    :symmetric => is_symmetric
    :lopsided => not is_symmetric
    :canted => not is_symmetric and mounts.count(mount => mount.is_canted()) >= 2
  }
}

// In a fair hull, firing one switch with three others in turn identifies all four, so six tests are
// always enough. A second explanation of those three readings would shift each of the three
// partners by the same amount, so no gap between two effects may occur three times.
fn is_fair(hull: Hull) -> Bool {
  effects = hull.nozzles.map(nozzle => nozzle.effect()) + [Effect {}]
  var gaps = Map<Effect, Int>()
  for one in effects {
    for other in effects {
      if one != other { gaps.get_or_insert(one.plus(other.times(-1)), 0) += 1 }
    }
  }

  gaps.all((_, count) => count < 3)
}

// A survey may be a chain such as AB BC CD, for which fairness isn't enough. Swapping A with B and
// C with D changes no reading, if A + D would read the same as B + C. So no two pairs may read
// alike.
fn suits_any_survey(hull: Hull) -> Bool {
  effects = hull.nozzles.map(nozzle => nozzle.effect()) + [Effect {}]
  var sums = List<Effect>()
  for at, one in effects {
    for other in effects[..at] {
      sum = one.plus(other)
      if sums.has(sum) { return false }
      sums.push(sum)
    }
  }

  true
}

// The autopilot has to have a plan whichever nozzle the player marks as dead.
fn is_steerable(hull: Hull) -> Bool {
  all_nozzles.all(dead => autopilot.plan(wire(hull, all_nozzles, dead)) is not none)
}
