import test_tabs { BrowserTab, css, open_tab }
import ../player { fire, fire_all }

with test_tabs

fn advice_in(tab: BrowserTab) -> Text { tab.texts(css(".advice")).join("") }

test "each model has its own briefing" {
  (slug, opening) = each(
    ("trainer-11", "Your labels have floated off"),
    ("freighter-1", "This one was built around its cargo"),
    ("prototype-5", "A slanted nozzle pushes two ways at once"),
    ("derelict-777", "The figures have faded"),
  )
  expect advice_in(open_tab("/?capsule={slug}")).starts_with(opening)
}

test "a Trainer's advice follows its tests, until the tank is dry" {
  set_time_limit(120s)
  tab = player.trainer_after("CD")
  expect advice_in(tab).starts_with("Now keep one of those switches")
  fire(tab, "BH")
  expect advice_in(tab).starts_with("Look for two nozzles")
  fire_all(tab, "AB AC AD BC BD AH")
  expect advice_in(tab).starts_with("The test tank is dry.")
  expect tab.texts(css(".suspects")) == ["18 wirings are still possible"]
}

test "a Lifeboat's advice follows its tests, until none can be paid for" {
  set_time_limit(120s)
  tab = player.board_lifeboat()
  fire(tab, "AB", 5)
  expect advice_in(tab).starts_with("Go on linking the switches")
  fire(tab, "AC", 5)
  expect advice_in(tab).starts_with("Look for two nozzles")
  fire_all(tab, "BF AF AH", prices: [5, 3, 1])
  expect advice_in(tab).starts_with("No test is left that you can pay for.")
  expect tab.texts(css(".suspects")) == ["24 wirings are still possible"]
}

test "an empty tank isn't mentioned once one wiring is left" {
  set_time_limit(120s)
  tab = player.sit_down("/?capsule=prototype-5")
  fire_all(tab, "AB AC AD EF EG EH")
  expect player.fuel(tab) == ["Fuel: 0 units", "0 tests left"]
  expect advice_in(tab).starts_with("That’s all the data you need")
}
