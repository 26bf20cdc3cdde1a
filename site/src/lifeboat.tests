// Playing a Lifeboat on the page.
import json
import test_tabs { BrowserTab, css }
import ./player { board_lifeboat, fire, fire_all, fire_survey, flip, fuel }
import ./rules/mission { Mission }
import ./rules/samples
import ./rules/shipyard { Serial }
import ./rules/wiring { Switch }

with test_tabs

test "the Lifeboat comes last in the hangar, and shows its figures" {
  tab = player.sit_down()
  tab.click("New capsule")
  expect tab.texts(css(".model b")) == ["Trainer", "Freighter", "Prototype", "Derelict", "Lifeboat"]
  tab.click(css("#model-lifeboat"))
  expect tab.has_text(css(".serial"), "Lifeboat") and tab.count(css(".callout .figures")) == 8
}

test "a locked pair is refused, whichever switch is flipped first" {
  tab = board_lifeboat()
  flip(tab, each("AD", "DA"))
  expect tab.is_disabled("A + D is locked")
  tab.press("t")
  expect fuel(tab) == ["Fuel: 19 units", "Spent: 0 · Par: 15"] and tab.is_visible("No tests yet.")
}

test "a dear pair is refused, and no test is left only when none can be paid for" {
  set_time_limit(120s)
  tab = board_lifeboat()
  fire_survey(tab)
  expect tab.is_disabled("Flip two switches")
  flip(tab, "AB")
  expect tab.is_disabled("A + B is too dear (5 units)")
  tab.press("t")
  expect fuel(tab) == ["Fuel: 4 units", "Spent: 15 · Par: 15"]

  // This is the last of the pairs that cost 2 or less.
  fire(tab, "GH", 2)
  expect tab.is_disabled("No test is left")
  flip(tab, "BC")
  tab.click("Replay B + C (free)")
  expect tab.is_visible("Drift after B + C")
  expect fuel(tab) == ["Fuel: 2 units", "Spent: 17 · Par: 15"]
  expect tab.count(css(".tank span")) == 19 and tab.count(css(".tank .full")) == 2
}

test "ground control doesn't give up while the last unit can buy a test" {
  set_time_limit(120s)
  tab = board_lifeboat()
  fire_all(tab, "AB AC BF AF", prices: [5, 5, 5, 3])
  expect tab.is_visible("Fuel: 1 unit") and not tab.has_text(css("main"), "No test is left")
  fire(tab, "AH", 1)
  expect tab.has_text(css(".advice"), "No test is left")
}

test "two tabs pay for a Lifeboat's pair once" {
  (one, other) = (board_lifeboat(), board_lifeboat())
  flip(other, "AB")
  fire(one, "AB", 5)
  other.click("Replay A + B (free)")
  fire(other, "AH", 1)
  expect one.is_visible("Fuel: 13 units") and other.is_visible("Fuel: 13 units")
}

test "a tab that slept through a change of capsule isn't charged a price that it didn't show" {
  (tab, price) = if each(true, false) { (board_lifeboat(), 4) } else { (player.sit_down(), 2) }

  // There, D + H costs 5.
  saved = json.encode(Mission(Serial { model: :lifeboat, number: 9999 }))
  tab.store(:local, "mission", saved, is_heard: false)
  fire(tab, "DH", price)
  expect player.saved_text(tab) == saved
  expect tab.is_visible("Lifeboat 9999") and tab.is_enabled("Fire D + H (5 units)")
}

// The part of a save that has Lifeboat 1's true reading for A and this partner.
fn saved_reading(partner: Switch) -> Text {
  capsule = shipyard.build(Serial { model: :lifeboat, number: 1 })
  shown = capsule.fire(samples.pair(:a, partner)).effect
  `"second":"`
    + partner.name
    + `"},"effect":`
    + json.fill(`{"sideways":?,"forward":?,"spin":?}`, shown.sideways, shown.forward, shown.spin)
}

test "a saved Lifeboat is set aside if its chart, its log or its fuel is false" {
  set_time_limit(120s)
  tab = board_lifeboat()
  fire(tab, "AH", 1)
  text = player.saved_text(tab)
  (open, locked) = (saved_reading(:h), saved_reading(:d))
  forgeries = [
    // A + B is in no cheap survey, so this leaves par as it was.
    text.replace(`"prices":[5,`, `"prices":[4,`),
    text.replace(`"prices":[5,`, `"prices":[null,`),
    text.replace(`"prices":[5,`, `"prices":[`),
    text.replace(`"chart"`, `"unknown"`),
    text.replace(open, locked),
    text.replace(open, locked).replace(`"fuel":18`, `"fuel":19`),
    text.replace(`"fuel":18`, `"fuel":19`),
    text.replace(`"fuel":18`, `"fuel":17`),
  ]
  for forged in forgeries {
    tab.store(:local, "mission", forged)
    tab.reload()
    expect tab.is_visible("Your saved mission couldn’t be read.") and tab.is_visible("Trainer 11")
  }

  tab.store(:local, "mission", text)
  tab.reload()
  expect fuel(tab) == ["Fuel: 18 units", "Spent: 1 · Par: 15"] and tab.count(css(".toast")) == 0
}

test "a Lifeboat that's been left has the same chart and a full tank, for two stars at most" {
  set_time_limit(120s)
  tab = board_lifeboat()
  prices = tab.texts(css(".pairs button"))
  fire(tab, "AH", 1)
  tab.visit("/?capsule=trainer-3")
  tab.click("Board")
  tab.visit("/?capsule=lifeboat-1")
  expect tab.texts(css(".pairs button")) == prices
  expect fuel(tab) == ["Fuel: 19 units", "Spent: 0 · Par: 15"]
  expect tab.texts(css(".serial")) == ["Lifeboat 1 Played before: 2 stars at most"]
  player.label_all(tab, player.lifeboat_answer, 1)
  player.dock(tab)
  expect player.stars(tab) == 2
}

test "random play in a Lifeboat never panics" {
  set_time_limit(5m)
  board_lifeboat().run_random_steps(80)
}
