test "the autopilot won't fly with a label missing" {
  var mission = trainer()
  label(edit mission, 0)
  mission.move_label(each(Label.dead, Label.letter(:c)), none)
  mission.launch()
  expect mission.stage == :working
}

test "a miss keeps the answer hidden, and a second flight earns one star" {
  var mission = trainer()
  label(edit mission, 1)
  mission.launch()
  expect mission.stage == :missed and mission.answer() is none and mission.stars() == 0
  expect mission.flight() is not none
  mission.revise()
  expect mission.flight() is none
  label(edit mission, 0)
  mission.launch()
  expect mission.stage == :docked and mission.stars() == 1
}

test "there's no going back after seeing the answer" {
  var mission = trainer()
  label(edit mission, 1)
  mission.launch()
  mission.give_up()
  mission.revise()
  expect mission.stage == :given_up and mission.answer() is not none
}

test "the autopilot believes that it docks, however wrong the diagram is" (
  serial: Serial,
  moves: List<(Label, NozzleId)>,
) {
  var mission = Mission(serial)
  label(edit mission, 1)
  for (moved, to) in moves { mission.move_label(moved, to) }
  expect mission.rehearsal()?.outcome == Outcome.docked
}
