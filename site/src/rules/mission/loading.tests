test "whatever the player does, the saved mission reads back" (
  serial: Serial,
  is_right: Bool,
  steps: List<Step>,
) {
  var mission = Mission(serial)
  expect Mission.from_saved(json.encode(mission)) == mission
  label(edit mission, if is_right { 0 } else { 1 })
  for step in steps {
    mission = mission.after(step)
    expect Mission.from_saved(json.encode(mission)) == mission
  }
}

test "a saved stage is accepted only if the diagram could have led to it" {
  (shift, has_missed, possible) = each<(Int?, Bool, Str)>(
    (none, false, "working"),
    (none, true, "working"),
    (0, false, "working docked"),
    (0, true, "working docked"),
    (1, false, "working"),
    (1, true, "working missed given_up"),
  )
  var mission = Mission { ..trainer(), has_missed }
  if shift is some(nozzles) { label(edit mission, nozzles) }
  text = json.encode(mission)
  accepted =
    Stage.all.filter(stage => Mission.from_saved(text.replace("working", stage.name)) is not none)
  expect accepted.map(stage => stage.name).join(" ") == possible
}

test "a saved mission is refused under another capsule's number or model" {
  text = json.encode(Mission(Serial { model: :prototype, number: 5 }))
  (honest, forged) = each((`"number":5`, `"number":6`), ("prototype", "derelict"))
  expect Mission.from_saved(text) is not none
  expect Mission.from_saved(text.replace(honest, forged)) is none
}

test "a save is refused if it has ground control placing a label wrongly" {
  (asked, right) = each((Label.letter(:a), 4), (Label.dead, 7))
  var mission = Mission(Serial { model: :trainer, number: 11 })
  survey(edit mission)
  text = json.encode(mission.after(:ask_to_place(asked)))
  accepted = hull.all_nozzles.filter(
    nozzle => Mission.from_saved(text.replace(`"nozzle":` + "{right}", `"nozzle":` + "{nozzle}"))
      is not none
  )
  expect accepted == [right]
}
