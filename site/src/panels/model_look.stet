// All that the page shows differently in a Lifeboat. rules/budget.stet has how its rules differ.
import ../game
import ../rules/budget { test_cost }
import ../rules/chart { Chart }

pub type CameraPlace = above_dials | in_chart

pub data Look {
  camera: CameraPlace,
  caption_before_tests: Text,
  groups_fuel_in_twos: Bool,
  fuel_note: Text,
  // What the big button says when no test can be paid for, and whether it names a pair that can't.
  no_test_button: Text,
  names_dear_pair: Bool,
  advice_after_one_test: Text,
  no_test_news: Text,
  third_star_goal: Text,
  // The chart whose cheapest survey the debrief shows beside what was spent.
  reckoning: Chart?,
}

pub live current = if game.mission.chart is some(chart) { lifeboat(chart) } else { other_models() }

fn other_models() -> Look {
  Look {
    camera: :above_dials,
    caption_before_tests: "The labels have floated off. Which switch fires which nozzle?",
    groups_fuel_in_twos: true,
    fuel_note: "{(game.mission.fuel / test_cost).with_noun("test", "tests")} left",
    no_test_button: "Out of fuel",
    names_dear_pair: false,
    advice_after_one_test: "Now keep one of those switches and change its partner. The nozzle that turns up in both readings belongs to the switch you kept.",
    no_test_news: "The test tank is dry.",
    third_star_goal: "…in six tests or fewer, with no hints",
    reckoning: none,
  }
}

fn lifeboat(chart: Chart) -> Look {
  Look {
    camera: :in_chart,
    caption_before_tests: "No drift yet",
    groups_fuel_in_twos: false,
    fuel_note: "Spent: {game.mission.spent()} · Par: {chart.par()}",
    no_test_button: "No test is left",
    names_dear_pair: true,
    advice_after_one_test: "Go on linking the switches into two groups of four, as cheaply as you can. When two tests share a switch, its nozzle turns up in both readings.",
    no_test_news: "No test is left that you can pay for.",
    third_star_goal: "…at par or under, with no hints",
    reckoning: chart,
  }
}
