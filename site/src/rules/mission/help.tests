import ../shipyard { Model }

test "in every model, a label goes where the answer has it, for the third star and nothing more" (
  number: shipyard.Number,
  asked: Label,
  moves: List<(Label, NozzleId?)>,
) {
  for model in Model.all {
    var mission = Mission(Serial { model, number })
    survey(edit mission)
    var solved = copy mission
    label(edit solved, 0)
    for (moved, to) in moves { mission.move_label(moved, to) }
    var by_hand = copy mission
    by_hand.move_label(asked, solved.diagram.place_of(asked))
    expect mission.ask_to_place(asked) == :placed
    expect mission.diagram == by_hand.diagram and mission.fuel == by_hand.fuel
    label(edit mission, 0)
    mission.launch()
    expect mission.stars() == 2
  }
}

test "no second label is placed, whatever the player does after the first" (
  serial: Serial,
  first: Label,
  steps: List<Step>,
  second: Label,
) {
  var mission = Mission(serial)
  survey(edit mission)
  label(edit mission, 1)
  expect mission.ask_to_place(first) == :placed
  for step in steps { mission = mission.after(step) }
  mission.revise()
  expect mission.after(:ask_to_place(second)) == mission
}

test "ground control's reply tells an unsettled label from a placement that's been used" {
  var mission = trainer()
  expect mission.ask_to_place(:dead) == :unsettled
  survey(edit mission)
  expect mission.ask_to_place(:dead) == :placed
  expect mission.ask_to_place(:letter(:a)) == :unavailable
}
