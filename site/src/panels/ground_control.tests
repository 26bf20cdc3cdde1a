// The advice, the explanations and the price of help. placement.tests has the placing of a label.
import test_tabs { BrowserTab, css, open_tab }
import ../player { fire, fire_all }

with test_tabs

fn advice_in(tab: BrowserTab) -> Text { tab.texts(css(".advice")).join("") }

test "each model has its own briefing" {
  (slug, opening) = each(
    ("trainer-11", "Your labels have floated off"),
    ("freighter-1", "This one was built around its cargo"),
    ("prototype-5", "A slanted nozzle pushes two ways at once"),
    ("derelict-777", "The figures have faded"),
  )
  expect advice_in(open_tab("/?capsule={slug}")).starts_with(opening)
}

test "a Trainer's advice follows its tests, until the tank is dry" {
  set_time_limit(120s)
  tab = player.trainer_after("CD")
  expect advice_in(tab).starts_with("Now keep one of those switches")
  fire(tab, "BH")
  expect advice_in(tab).starts_with("Look for two nozzles")
  fire_all(tab, "AB AC AD BC BD AH")
  expect advice_in(tab).starts_with("The test tank is dry.")
  expect tab.texts(css(".suspects")) == ["18 wirings are still possible"]
}

test "a Lifeboat's advice follows its tests, until none can be paid for" {
  set_time_limit(120s)
  tab = player.board_lifeboat()
  fire(tab, "AB", 5)
  expect advice_in(tab).starts_with("Go on linking the switches")
  fire(tab, "AC", 5)
  expect advice_in(tab).starts_with("Look for two nozzles")
  fire_all(tab, "BF AF AH", prices: [5, 3, 1])
  expect advice_in(tab).starts_with("No test is left that you can pay for.")
  expect tab.texts(css(".suspects")) == ["24 wirings are still possible"]
}

test "an empty tank isn't mentioned once one wiring is left" {
  set_time_limit(120s)
  tab = player.sit_down("/?capsule=prototype-5")
  fire_all(tab, "AB AC AD EF EG EH")
  expect player.fuel(tab) == ["Fuel: 0 units", "0 tests left"]
  expect advice_in(tab).starts_with("That’s all the data you need")
}

test "ground control explains the trainer's first test, and others when it's asked" {
  tab = player.sit_down()
  fire(tab, "AF")
  expect tab.texts(css(".explanation"))
    == ["A + F must be nozzles 5 and the dead one, either way round."]
  fire(tab, "BH")
  expect not tab.has_text(css(".radio"), "either way round")
  tab.click("Explain B + H")
  expect tab.has_text(
    css(".explanation"),
    "could be nozzles 1 and 4, or 2 and 6, or 3 and 7, or 5 and 8,",
  )
  fire(tab, "CD")
  expect not tab.has_text(css(".radio"), "either way round")
}

test "no other model gets a free explanation" {
  tab = open_tab("/?capsule=freighter-1")
  fire(tab, "AB")
  expect not tab.has_text(css(".radio"), "either way round")
  tab.click("Explain A + B")
  expect tab.has_text(css(".radio"), "either way round")
}

const third_star: List<Text> = ["Asking costs the third star.", "It costs the third star."]
const free: List<Text> = ["It costs no star now.", "It costs no star now."]

// What's said beside "Explain", and then beside the button that places a label.
fn prices(tab: BrowserTab) -> List<Text> {
  tab.click("Label A")
  shown = tab.texts(css(".radio small, .placement small"))
  tab.press("escape")
  shown
}

test "help is free after an explanation, on a return visit, or after a miss" {
  set_time_limit(5m)
  tab = player.trainer_after("AB AC")
  expect prices(tab) == third_star
  match each("explanation", "return visit", "miss") {
    "explanation" => {
      tab.click("Explain A + C")
      fire(tab, "AD")
    }
    "return visit" => {
      tab.visit("/?capsule=trainer-3")
      tab.click("Board")
      tab.visit("/?capsule=trainer-11")
      fire_all(tab, "AB AC")
    }
    else => {
      player.label_all(tab, player.answer, 1)
      expect prices(tab) == third_star
      player.dock(tab)
      tab.click("Fix the diagram")
    }
  }

  expect prices(tab) == free
}

test "a declined label leaves the price as it was, and a placed one makes explanations free" {
  set_time_limit(120s)
  tab = player.trainer_after("AB AC")
  player.ask_to_place(tab, "H")
  expect prices(tab) == third_star
  player.ask_to_place(tab, "C")
  expect prices(tab) == ["It costs no star now."]
}

test "help costs the third star at six tests, and nothing at seven" {
  set_time_limit(120s)
  tab = player.trainer_after("AB AC AD EF EG EH")
  expect prices(tab) == third_star
  fire(tab, "BC")
  expect prices(tab) == free
}

test "in a Lifeboat, help costs the third star at par, and nothing beyond it" {
  set_time_limit(120s)
  tab = player.board_lifeboat()
  player.fire_survey(tab)
  expect prices(tab) == third_star
  fire(tab, "AF", 3)
  expect prices(tab) == free
}
