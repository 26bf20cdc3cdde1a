import json
import test_tabs { css, open_tab }
import ./player
import ./rules/mission { Mission }
import ./rules/samples
import ./rules/shipyard { highest_number }

with test_tabs

test "a new capsule starts afresh, after a warning" {
  tab = player.sit_down()
  player.fire(tab, "AB")
  player.stick(tab, "A", 1)
  tab.click("Switch C")
  tab.click("Label B")
  tab.click("New capsule")
  tab.click(css("#model-freighter"))
  expect tab.is_visible("You’ll lose your work on Trainer 11.")
  tab.click("Board")
  expect tab.has_text(css(".serial"), "Freighter") and tab.is_visible("7 tests left")
  expect tab.is_visible("No tests yet.") and tab.count(css("main [aria-pressed=true]")) == 0
  expect player.loose_labels(tab) == "A B C D E F G H DEAD"
}

test "the hangar remembers the best result for each model" {
  tab = player.sit_down()
  player.label_all(tab, player.answer, 8)
  player.dock(tab)
  tab.click("Next capsule")
  expect player.best_stars(tab, "trainer") == "Best: 3 of 3 stars"
  expect player.best_stars(tab, "derelict") == "Best: 0 of 3 stars"

  // A worse flight doesn't take the stars away.
  tab.click(css("#model-trainer"))
  tab.click("Or guess the rest")
  player.dock(tab)
  tab.click("New capsule")
  expect player.best_stars(tab, "trainer") == "Best: 3 of 3 stars"
}

test "a link gives its capsule, and Share gives the link back" {
  tab = open_tab("/?capsule=derelict-42")
  expect tab.texts(css(".serial")) == ["Derelict 42"] and tab.address() == "/"
  expect tab.count(css(".callout")) == 8 and tab.count(css(".callout .figures")) == 0
  tab.click("Share")
  expect (tab.copied() else "").ends_with("/?capsule=derelict-42")
}

test "a link asks before it replaces work, and never refills the same capsule" {
  tab = player.sit_down()
  player.fire(tab, "AB")
  tab.visit("/?capsule=trainer-11")
  expect tab.is_visible("Fuel: 14 units")
  tab.visit("/?capsule=prototype-5")
  tab.click("Cancel")
  expect tab.is_visible("Trainer 11") and tab.is_visible("Fuel: 14 units")
  tab.visit("/?capsule=prototype-5")
  tab.click("Board")
  expect tab.is_visible("Prototype 5") and tab.is_visible("Fuel: 12 units")
}

test "a label alone counts as work, as does a miss, until the wiring has been shown" {
  warning = "You’ll lose your work on Trainer 11."
  tab = player.sit_down()
  player.stick(tab, "DEAD", 2)
  tab.visit("/?capsule=prototype-5")
  expect tab.is_visible(warning)
  tab.click("Cancel")
  player.label_all(tab, player.answer, 1)
  player.dock(tab)
  tab.click("New capsule")
  tab.click(css("#model-freighter"))
  expect tab.is_visible(warning)
  for _ in 0..2 { tab.press("escape") }
  tab.click("Give up and see the wiring")
  tab.click("New capsule")
  tab.click(css("#model-freighter"))
  expect not tab.is_visible(warning) and tab.has_text(css(".serial"), "Freighter")
}

test "pressing Enter twice on New capsule doesn't throw the work away" {
  tab = player.sit_down()
  player.fire(tab, "AB")
  tab.focus("New capsule")
  for _ in 0..2 { tab.press("enter") }
  expect tab.texts(css(".serial")) == ["Trainer 11"]
}

test "on a phone that's held sideways, work isn't lost before its warning is in view" {
  tab = player.sit_down()
  player.fire(tab, "AB")
  tab.resize(740, 340)
  tab.click("New capsule")
  tab.click(css("#model-freighter"))
  expect tab.texts(css(".serial")) == ["Trainer 11"]
  warning = tab.bounding_box(css("dialog p", text: "You’ll lose your work on Trainer 11."))
  expect warning.y >= 0.0 and warning.y + warning.height <= 340.0
}

test "a yes to losing one mission doesn't throw away another that was begun meanwhile" {
  one = player.sit_down()
  player.fire(one, "AB")
  other = open_tab("/?capsule=prototype-5")
  one.visit("/?capsule=derelict-4")
  one.click("Board")
  player.fire(one, "AB")
  other.click("Board")
  expect one.texts(css(".serial")) == ["Derelict 4"]
  expect other.is_visible("You’ll lose your work on Derelict 4.")
}

// What another tab would save, after a test on this capsule.
fn work_on(slug: Str) -> Text {
  var work = Mission(Serial.from_slug(slug) else panic("that isn't a capsule"))
  mission.fire_all(edit work, samples.pairs_of("CD"))
  json.encode(work)
}

test "a yes covers no work that was saved after the question, however the capsule was chosen" {
  set_time_limit(5m)
  tab = player.sit_down()
  player.fire(tab, "AB")
  if each("link", "hangar") == "link" {
    tab.visit("/?capsule=prototype-5")
  } else {
    tab.click("New capsule")
    tab.click(css("#model-prototype"))
  }

  work = work_on(each("trainer-11", "derelict-4", "prototype-5"))
  tab.store(:local, "mission", work, is_heard: each(true, false))
  tab.click("Board")
  expect player.saved_text(tab) == work
}

test "a tab with no work of its own asks about another's, even if it slept through that" {
  tab = player.sit_down()
  tab.click("New capsule")
  tab.store(:local, "mission", work_on("derelict-4"), is_heard: each(true, false))
  tab.click(css("#model-freighter"))
  expect tab.is_visible("You’ll lose your work on Derelict 4.")
  tab.click("Board")
  expect tab.has_text(css(".serial"), "Freighter")
}

test "a capsule can be boarded when the storage is full, wiped or damaged" {
  tab = player.sit_down()
  player.fire(tab, "AB")
  match each("full", "wiped", "damaged") {
    "full" => tab.set_storage_full(true)
    "wiped" => tab.store(:local, "mission", none, is_heard: false)
    else => tab.store(:local, "mission", "[", is_heard: false)
  }

  tab.click("New capsule")
  tab.click(css("#model-freighter"))
  tab.click("Board")
  expect tab.has_text(css(".serial"), "Freighter")
}

test "stars go to the model that earned them" {
  wiring = shipyard.build(Serial { model: :derelict, number: 42 }).wiring
  letters = List.filled_by(8, nozzle => wiring.switch_of(nozzle).letter).join("")
  tab = open_tab("/?capsule=derelict-42")
  player.label_all(tab, letters, wiring.dead + 1)
  player.dock(tab)
  tab.click("Next capsule")
  expect player.best_stars(tab, "derelict") == "Best: 3 of 3 stars"
  expect player.best_stars(tab, "trainer") == "Best: 0 of 3 stars"
}

test "copying out a wiring that was shown doesn't count as a right first flight" {
  tab = player.sit_down()
  player.label_all(tab, player.answer, 1)
  player.dock(tab)
  tab.click("Give up and see the wiring")
  tab.visit("/?capsule=trainer-12")
  tab.visit("/?capsule=trainer-11")
  expect tab.texts(css(".serial")) == ["Trainer 11 Played before: 1 star at most"]
  player.label_all(tab, player.answer, 8)
  player.dock(tab)
  expect player.goals_met(tab) == ["Docked"]
  tab.click("Next capsule")
  expect player.best_stars(tab, "trainer") == "Best: 1 of 3 stars"
}

test "whatever cost a star, leaving the capsule and coming back doesn't win it again" {
  set_time_limit(5m)
  (play, stars) =
    each(("label", 3), ("explanation", 2), ("seven tests", 2), ("miss", 1), ("luck", 1))
  tab = player.sit_down()
  match play {
    "label" => player.stick(tab, "A", 1)
    "explanation" => {
      player.fire_all(tab, "AB AC")
      tab.click("Explain A + C")
    }
    "seven tests" => player.fire_all(tab, "AB AC AD AE AF AG AH")
    "miss" => {
      player.label_all(tab, player.answer, 1)
      player.dock(tab)
      tab.click("Fix the diagram")
    }
    else => {
      player.label_all(tab, "AHECGBDF", 8)
      player.dock(tab)
    }
  }

  // The second time, the player leaves without touching anything.
  for slug in ["derelict-4", "trainer-11", "derelict-4", "trainer-11"] {
    tab.visit("/?capsule={slug}")
    if tab.is_visible("Board") { tab.click("Board") }
  }

  player.label_all(tab, player.answer, 8)
  player.dock(tab)
  expect player.stars(tab) == stars
}

test "the hangar gives a capsule that hasn't been played, while there is one" {
  played = List.filled_by(highest_number - 1, at => `{"model":"freighter","number":` + "{at + 2}}")
  tab = player.sit_down()
  tab.store(:local, "records", `{"tested":[` + played.join(",") + "]}")
  tab.click("New capsule")
  tab.click(css("#model-freighter"))
  expect tab.texts(css(".serial")) == ["Freighter 1"]
  tab.click("New capsule")
  tab.click(css("#model-freighter"))
  expect tab.has_text(css(".serial"), "Played before: 2 stars at most")
}

test "a damaged link says so" {
  tab = open_tab("/?capsule=tug-1")
  expect tab.is_visible("That link doesn’t name a capsule.") and tab.is_visible("Trainer 11")
}

// The other tests of the shipyard run as native code, and the page runs as JavaScript.
test "the page builds the same capsules as the shipyard's tests do" {
  tab = open_tab("/")
  for model in Model.all {
    serial = Serial { model, number: highest_number }
    tab.visit("/?capsule={serial.slug()}")
    expect player.saved_text(tab) == json.encode(Mission(serial))
  }
}
