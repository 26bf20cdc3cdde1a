test "a right diagram earns three stars in six tests, and two in seven" {
  (tests, stars) = each((0, 3), (6, 3), (7, 2))
  var mission = trainer()
  fire_all(edit mission, pairs[..tests])
  label(edit mission, 0)
  mission.launch()
  expect mission.stars() == stars and mission.answer() == mission.capsule.wiring
}

test "an explanation costs the third star" {
  var mission = trainer()
  expect mission.fire(pairs[0])
  mission.ask_to_explain(pairs[0])
  label(edit mission, 0)
  mission.launch()
  expect mission.stars() == 2
}

test "an explanation and a placed label cost the same one star" {
  var mission = trainer()
  survey(edit mission)
  mission.ask_to_explain(pairs[0])
  _ = mission.ask_to_place(:dead)
  expect mission.placement is not none
  label(edit mission, 0)
  mission.launch()
  expect mission.stars() == 2
}

test "a Lifeboat's third star goes by the fuel spent, and not by the number of tests" {
  (names, spent, stars) = each(
    ("AB AC AH DE EF FG", 10, 3),
    ("AB AC AH DE EF FG BC", 11, 2),
    ("AF AG AB", 11, 2),
    ("AF AG", 10, 3),
  )
  var mission = lifeboat_after(names)
  expect mission.tank() == 14 and mission.spent() == spent and mission.fuel == 14 - spent
  label(edit mission, 0)
  mission.launch()
  expect mission.stars() == stars
}
