// What the page says that help will cost.
import test_tabs { BrowserTab, css }
import ./player { fire, fire_all }

with test_tabs

const third_star: List<Text> = ["Asking costs the third star.", "It costs the third star."]
const free: List<Text> = ["It costs no star now.", "It costs no star now."]

// What's said beside "Explain", and then beside the offer to place a label.
fn prices(tab: BrowserTab) -> List<Text> {
  tab.click("Label A")
  shown = tab.texts(css(".radio small, .foothold small"))
  tab.press("escape")
  shown
}

test "help is free after an explanation, on a return visit, or after a miss" {
  set_time_limit(5m)
  tab = player.trainer_after("AB AC")
  expect prices(tab) == third_star
  match each("explanation", "return visit", "miss") {
    "explanation" => {
      tab.click("Explain A + C")
      fire(tab, "AD")
    }
    "return visit" => {
      tab.visit("/?capsule=trainer-3")
      tab.click("Board")
      tab.visit("/?capsule=trainer-11")
      fire_all(tab, "AB AC")
    }
    else => {
      player.label_all(tab, player.answer, 1)
      expect prices(tab) == third_star
      player.dock(tab)
      tab.click("Fix the diagram")
    }
  }

  expect prices(tab) == free
}

test "a declined label leaves the price as it was, and a placed one makes explanations free" {
  set_time_limit(120s)
  tab = player.trainer_after("AB AC")
  player.ask_to_place(tab, "H")
  expect prices(tab) == third_star
  player.ask_to_place(tab, "C")
  expect prices(tab) == ["It costs no star now."]
}

test "help costs the third star at six tests, and nothing at seven" {
  set_time_limit(120s)
  tab = player.trainer_after("AB AC AD EF EG EH")
  expect prices(tab) == third_star
  fire(tab, "BC")
  expect prices(tab) == free
}

test "in a Lifeboat, help costs the third star at par, and nothing beyond it" {
  set_time_limit(120s)
  tab = player.board_lifeboat()
  player.fire_survey(tab)
  expect prices(tab) == third_star
  fire(tab, "AF", 3)
  expect prices(tab) == free
}
