import ./samples { pair }

const pairs = [
  pair(:a, :b), pair(:a, :c), pair(:a, :d), pair(:e, :f), pair(:e, :g), pair(:e, :h), pair(:a, :e),
  pair(:b, :c), pair(:b, :d),
]

fn trainer() -> Mission { Mission(Serial { model: :trainer, number: 1 }) }

// Labels every switch `shift` nozzles on from its real one.
fn label(edit mission: Mission, shift: Int) {
  wiring = copy mission.capsule.wiring
  for switch in Switch.all {
    mission.move_label(:letter(switch), (wiring.nozzle_of(switch) + shift) % 8)
  }

  mission.move_label(:dead, wiring.dead)
}

test "each model has fuel for as many tests as its summary says" {
  for at, model in shipyard.Model.all {
    var mission = Mission(Serial { model, number: 7 })
    for fired in pairs { _ = mission.fire(fired) }
    expect mission.readings.size == [8, 7, 6, 6][at] and mission.fuel == 0
    expect mission.refusal(pair(:g, :h)) == Refusal.out_of_fuel
  }
}

test "the autopilot won't fly with a label missing" {
  var mission = trainer()
  label(edit mission, 0)
  mission.move_label(each(Label.dead, Label.letter(:c)), none)
  mission.launch()
  expect mission.stage == :working
}

test "a right diagram earns three stars within par, and two beyond it" {
  (tests, stars) = each((0, 3), (6, 3), (7, 2))
  var mission = trainer()
  for fired in pairs[..tests] { expect mission.fire(fired) }
  label(edit mission, 0)
  mission.launch()
  expect mission.stars() == stars and mission.answer() == mission.capsule.wiring
}

test "a hint costs the third star" {
  var mission = trainer()
  expect mission.fire(pairs[0])
  mission.ask_about(pairs[0])
  label(edit mission, 0)
  mission.launch()
  expect mission.stars() == 2
}

test "a miss keeps the answer hidden, and a second flight earns one star" {
  var mission = trainer()
  label(edit mission, 1)
  mission.launch()
  expect mission.stage == :missed and mission.answer() is none and mission.stars() == 0
  expect mission.flight() is not none
  mission.revise()
  expect mission.flight() is none
  label(edit mission, 0)
  mission.launch()
  expect mission.stage == :docked and mission.stars() == 1
}

test "there's no going back after seeing the answer" {
  var mission = trainer()
  label(edit mission, 1)
  mission.launch()
  mission.give_up()
  mission.revise()
  expect mission.stage == :given_up and mission.answer() is not none
}

test "a mission that has docked can't be reopened, or changed by any other step" {
  var mission = trainer()
  label(edit mission, 0)
  mission.launch()
  docked = copy mission
  mission.revise()
  mission.give_up()
  mission.ask_about(pairs[0])
  mission.move_label(:dead, none)
  expect not mission.fire(pairs[0])
  expect mission.stage == :docked and mission == docked
}

test "the autopilot believes that it docks, however wrong the diagram is" (
  serial: Serial,
  moves: List<(Label, NozzleId)>,
) {
  var mission = Mission(serial)
  label(edit mission, 1)
  for (moved, to) in moves { mission.move_label(moved, to) }
  expect mission.rehearsal()?.outcome == Outcome.docked
}

test "whatever the player does, the saved mission reads back" (
  serial: Serial,
  is_right: Bool,
  steps: List<Step>,
) {
  var mission = Mission(serial)
  expect Mission.from_saved(json.encode(mission)) == mission
  label(edit mission, if is_right { 0 } else { 1 })
  for step in steps {
    mission = mission.after(step)
    expect Mission.from_saved(json.encode(mission)) == mission
  }
}

test "a saved stage is accepted only if the diagram could have led to it" {
  (shift, has_missed, possible) = each<(Int?, Bool, Str)>(
    (none, false, "working"),
    (none, true, "working"),
    (0, false, "working docked"),
    (0, true, "working docked"),
    (1, false, "working"),
    (1, true, "working missed given_up"),
  )
  var mission = Mission { ..trainer(), has_missed }
  if shift is some(nozzles) { label(edit mission, nozzles) }
  text = json.encode(mission)
  accepted =
    Stage.all.filter(stage => Mission.from_saved(text.replace("working", stage.name)) is not none)
  expect accepted.map(stage => stage.name).join(" ") == possible
}

test "a saved mission is refused under another capsule's number or model" {
  text = json.encode(Mission(Serial { model: :prototype, number: 5 }))
  (honest, forged) = each((`"number":5`, `"number":6`), ("prototype", "derelict"))
  expect Mission.from_saved(text) is not none
  expect Mission.from_saved(text.replace(honest, forged)) is none
}
