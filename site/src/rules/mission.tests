// The tests of each part are beside it in mission/, and share the helpers here.
import ./samples { pair, pairs_of, sample_chart }

const pairs = [
  pair(:a, :b), pair(:a, :c), pair(:a, :d), pair(:e, :f), pair(:e, :g), pair(:e, :h), pair(:a, :e),
  pair(:b, :c), pair(:b, :d),
]

fn trainer() -> Mission { Mission(Serial { model: :trainer, number: 1 }) }

// Labels every switch `shift` nozzles on from its real one.
fn label(edit mission: Mission, shift: Int) {
  wiring = copy mission.capsule.wiring
  for switch in Switch.all {
    mission.move_label(:letter(switch), (wiring.nozzle_of(switch) + shift) % 8)
  }

  mission.move_label(:dead, wiring.dead)
}

pub fn fire_all(edit mission: Mission, tests: [Pair]) {
  for fired in tests { expect mission.fire(fired) }
}

// Fires six tests that leave one wiring, and that the third star allows.
fn survey(edit mission: Mission) {
  plan = mission.chart?.cheapest_survey().pairs()
  fire_all(edit mission, plan else pairs[..6])
}

test "a mission that has docked can't be reopened, or changed by any other step" {
  var mission = trainer()
  survey(edit mission)
  label(edit mission, 0)
  mission.launch()
  docked = copy mission
  mission.revise()
  mission.give_up()
  mission.ask_to_explain(pairs[0])
  _ = mission.ask_to_place(:dead)
  mission.move_label(:dead, none)
  expect not mission.fire(pairs[6])
  expect mission.stage == :docked and mission == docked
}

// A Lifeboat with the sample chart, after these tests.
fn lifeboat_after(names: Str) -> Mission {
  serial = Serial { model: :lifeboat, number: 1 }
  chart = sample_chart()
  var mission = Mission { ..Mission(serial), chart, fuel: full_tank(:lifeboat, chart) }
  fire_all(edit mission, pairs_of(names))
  mission
}
