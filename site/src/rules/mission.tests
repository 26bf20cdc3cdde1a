import ./shipyard { Model }
import ./samples { pair, pairs_of, sample_chart }

const pairs = [
  pair(:a, :b), pair(:a, :c), pair(:a, :d), pair(:e, :f), pair(:e, :g), pair(:e, :h), pair(:a, :e),
  pair(:b, :c), pair(:b, :d),
]

fn trainer() -> Mission { Mission(Serial { model: :trainer, number: 1 }) }

// Labels every switch `shift` nozzles on from its real one.
fn label(edit mission: Mission, shift: Int) {
  wiring = copy mission.capsule.wiring
  for switch in Switch.all {
    mission.move_label(:letter(switch), (wiring.nozzle_of(switch) + shift) % 8)
  }

  mission.move_label(:dead, wiring.dead)
}

pub fn fire_all(edit mission: Mission, tests: [Pair]) {
  for fired in tests { expect mission.fire(fired) }
}

// Fires six tests that leave one wiring, and that the third star allows.
fn survey(edit mission: Mission) {
  plan = mission.chart?.cheapest_survey().pairs()
  fire_all(edit mission, plan else pairs[..6])
}

test "each model without a chart has fuel for as many tests as its summary says" {
  for at, model in Model.all.filter(model => model != :lifeboat) {
    var mission = Mission(Serial { model, number: 7 })
    for fired in pairs { _ = mission.fire(fired) }
    expect mission.readings.size == [8, 7, 6, 6][at] and mission.fuel == 0
    expect mission.refusal(pair(:g, :h)) == Refusal.out_of_fuel
  }
}

test "the autopilot won't fly with a label missing" {
  var mission = trainer()
  label(edit mission, 0)
  mission.move_label(each(Label.dead, Label.letter(:c)), none)
  mission.launch()
  expect mission.stage == :working
}

test "a right diagram earns three stars in six tests, and two in seven" {
  (tests, stars) = each((0, 3), (6, 3), (7, 2))
  var mission = trainer()
  fire_all(edit mission, pairs[..tests])
  label(edit mission, 0)
  mission.launch()
  expect mission.stars() == stars and mission.answer() == mission.capsule.wiring
}

test "a hint costs the third star" {
  var mission = trainer()
  expect mission.fire(pairs[0])
  mission.ask_about(pairs[0])
  label(edit mission, 0)
  mission.launch()
  expect mission.stars() == 2
}

test "a miss keeps the answer hidden, and a second flight earns one star" {
  var mission = trainer()
  label(edit mission, 1)
  mission.launch()
  expect mission.stage == :missed and mission.answer() is none and mission.stars() == 0
  expect mission.flight() is not none
  mission.revise()
  expect mission.flight() is none
  label(edit mission, 0)
  mission.launch()
  expect mission.stage == :docked and mission.stars() == 1
}

test "there's no going back after seeing the answer" {
  var mission = trainer()
  label(edit mission, 1)
  mission.launch()
  mission.give_up()
  mission.revise()
  expect mission.stage == :given_up and mission.answer() is not none
}

test "a mission that has docked can't be reopened, or changed by any other step" {
  var mission = trainer()
  survey(edit mission)
  label(edit mission, 0)
  mission.launch()
  docked = copy mission
  mission.revise()
  mission.give_up()
  mission.ask_about(pairs[0])
  mission.ask_to_place(:dead)
  mission.move_label(:dead, none)
  expect not mission.fire(pairs[6])
  expect mission.stage == :docked and mission == docked
}

test "the autopilot believes that it docks, however wrong the diagram is" (
  serial: Serial,
  moves: List<(Label, NozzleId)>,
) {
  var mission = Mission(serial)
  label(edit mission, 1)
  for (moved, to) in moves { mission.move_label(moved, to) }
  expect mission.rehearsal()?.outcome == Outcome.docked
}

test "whatever the player does, the saved mission reads back" (
  serial: Serial,
  is_right: Bool,
  steps: List<Step>,
) {
  var mission = Mission(serial)
  expect Mission.from_saved(json.encode(mission)) == mission
  label(edit mission, if is_right { 0 } else { 1 })
  for step in steps {
    mission = mission.after(step)
    expect Mission.from_saved(json.encode(mission)) == mission
  }
}

test "a saved stage is accepted only if the diagram could have led to it" {
  (shift, has_missed, possible) = each<(Int?, Bool, Str)>(
    (none, false, "working"),
    (none, true, "working"),
    (0, false, "working docked"),
    (0, true, "working docked"),
    (1, false, "working"),
    (1, true, "working missed given_up"),
  )
  var mission = Mission { ..trainer(), has_missed }
  if shift is some(nozzles) { label(edit mission, nozzles) }
  text = json.encode(mission)
  accepted =
    Stage.all.filter(stage => Mission.from_saved(text.replace("working", stage.name)) is not none)
  expect accepted.map(stage => stage.name).join(" ") == possible
}

test "a saved mission is refused under another capsule's number or model" {
  text = json.encode(Mission(Serial { model: :prototype, number: 5 }))
  (honest, forged) = each((`"number":5`, `"number":6`), ("prototype", "derelict"))
  expect Mission.from_saved(text) is not none
  expect Mission.from_saved(text.replace(honest, forged)) is none
}

// A Lifeboat with the sample chart, after these tests.
fn lifeboat_after(names: Str) -> Mission {
  serial = Serial { model: :lifeboat, number: 1 }
  chart = sample_chart()
  var mission = Mission { ..Mission(serial), chart, fuel: full_tank(:lifeboat, chart) }
  fire_all(edit mission, pairs_of(names))
  mission
}

test "a Lifeboat's third star goes by the fuel spent, and not by the number of tests" {
  (names, spent, stars) = each(
    ("AB AC AH DE EF FG", 10, 3),
    ("AB AC AH DE EF FG BC", 11, 2),
    ("AF AG AB", 11, 2),
    ("AF AG", 10, 3),
  )
  var mission = lifeboat_after(names)
  expect mission.tank() == 14 and mission.spent() == spent and mission.fuel == 14 - spent
  label(edit mission, 0)
  mission.launch()
  expect mission.stars() == stars
}

test "a pair that's too dear is refused, while cheaper ones still fire" {
  var mission = lifeboat_after("AB AC AH DE EF FG")
  expect mission.refusal(pair(:b, :d)) == Refusal.out_of_fuel
  expect not mission.fire(pair(:b, :d)) and mission.fuel == 4 and mission.has_test_left()
  expect mission.fire(pair(:c, :d)) and mission.fuel == 1 and mission.has_test_left()
  expect mission.fire(pair(:b, :c)) and mission.fuel == 0 and not mission.has_test_left()
  expect mission.refusal(pair(:a, :b)) == Refusal.already_tested
}

test "no test is left if the last unit would only pay for a pair that's been fired" {
  mission = lifeboat_after("AB AC BC DE EF FG AF")
  expect mission.fuel == 1 and not mission.has_test_left()
}

test "a locked pair is refused on a full tank" {
  var mission = lifeboat_after("")
  locked = each(pair(:a, :d), pair(:d, :a))
  expect mission.refusal(locked) == Refusal.locked and not mission.fire(locked)
  expect mission.fuel == 14 and mission.readings.is_empty()
}

test "a Lifeboat's tank agrees with a plain ledger, whatever is fired" (
  number: shipyard.Number,
  tries: List<Pair>,
) {
  var mission = Mission(Serial { model: :lifeboat, number })
  chart = mission.chart else panic("a Lifeboat has a chart")
  var left = chart.par() + 4, bought = List<Pair>()
  for tried in tries + all_pairs {
    for_sale = all_pairs.filter(
      it => not bought.has(it) and chart.price_of(it) is some(price) and price <= left
    )
    expect mission.has_test_left() == not for_sale.is_empty()
    expect mission.fire(tried) == for_sale.has(tried)
    if for_sale.has(tried) and chart.price_of(tried) is some(price) {
      left -= price
      bought.push(tried)
    }

    expect mission.fuel == left and mission.readings.map(reading => reading.pair) == bought
  }

  expect Mission.from_saved(json.encode(mission)) == mission
}

test "in every model, a label goes where the answer has it, for the third star and nothing more" (
  number: shipyard.Number,
  asked: Label,
  moves: List<(Label, NozzleId?)>,
) {
  for model in Model.all {
    var mission = Mission(Serial { model, number })
    survey(edit mission)
    var solved = copy mission
    label(edit solved, 0)
    for (moved, to) in moves { mission.move_label(moved, to) }
    var by_hand = copy mission
    by_hand.move_label(asked, solved.diagram.place_of(asked))
    mission.ask_to_place(asked)
    expect mission.diagram == by_hand.diagram and mission.fuel == by_hand.fuel
    label(edit mission, 0)
    mission.launch()
    expect mission.stars() == 2
  }
}

test "no second label is placed, whatever the player does after the first" (
  serial: Serial,
  first: Label,
  steps: List<Step>,
  second: Label,
) {
  var mission = Mission(serial)
  survey(edit mission)
  label(edit mission, 1)
  mission.ask_to_place(first)
  for step in steps { mission = mission.after(step) }
  mission.revise()
  expect mission.after(:ask_to_place(second)) == mission
}

test "an explanation and a placed label cost the same one star" {
  var mission = trainer()
  survey(edit mission)
  mission.ask_about(pairs[0])
  mission.ask_to_place(:dead)
  expect mission.placement is not none
  label(edit mission, 0)
  mission.launch()
  expect mission.stars() == 2
}

test "a save is refused if it has ground control placing a label wrongly" {
  (asked, right) = each((Label.letter(:a), 4), (Label.dead, 7))
  var mission = Mission(Serial { model: :trainer, number: 11 })
  survey(edit mission)
  text = json.encode(mission.after(:ask_to_place(asked)))
  accepted = hull.all_nozzles.filter(
    nozzle => Mission.from_saved(text.replace(`"nozzle":` + "{right}", `"nozzle":` + "{nozzle}"))
      is not none
  )
  expect accepted == [right]
}
