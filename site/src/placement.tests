// Asking ground control to place a label.
import json
import test_tabs { BrowserTab, css, wait }
import ./old_saves
import ./player {
  ask_to_place, dock, fire, fire_all, labels_on, loose_labels, place_button, stars, stick,
  trainer_after,
}
import ./rules/mission { Mission }
import ./rules/samples
import ./rules/shipyard { Serial }

with test_tabs

// Picks a label up, sees whether the button is there, and puts the label down again.
fn is_button_shown(tab: BrowserTab, label: Str) -> Bool {
  tab.click("Label {label}")
  expect tab.has_text(css(".tray"), "Now choose a nozzle for {label}.")
  is_shown = tab.is_visible(place_button)
  tab.press("escape")
  is_shown
}

test "a label from the tray is placed for no fuel, and then the button is gone for good" {
  set_time_limit(120s)
  tab = trainer_after("AB AC")
  expect not tab.is_visible(place_button)
  tab.click("Label A")
  expect tab.is_visible("It costs the third star.")
  tab.click(place_button)
  expect labels_on(tab, 5) == ["A"] and tab.is_visible("A goes on nozzle 5.")
  expect loose_labels(tab) == "B C D E F G H DEAD"
    and tab.count(css(".tape[aria-pressed=true]")) == 0
  expect tab.is_visible("Fuel: 12 units") and tab.count(css(".log tbody tr")) == 2

  expect not is_button_shown(tab, "C")
  tab.click("Label A")
  tab.click("Or peel it off")
  tab.reload()
  expect not is_button_shown(tab, "C") and loose_labels(tab) == "A B C D E F G H DEAD"
  expect tab.is_visible("A goes on nozzle 5.")
}

test "a letter that's in the way trades places, and no other moves" {
  set_time_limit(120s)
  tab = trainer_after("AB AC")
  for (label, nozzle) in [("A", 1), ("B", 5), ("C", 4)] { stick(tab, label, nozzle) }
  ask_to_place(tab, "A")
  expect labels_on(tab, 5) == ["A"] and labels_on(tab, 1) == ["B"] and labels_on(tab, 4) == ["C"]
}

test "the dead tag is placed beside its letter, and docking earns two stars" {
  set_time_limit(120s)
  tab = trainer_after("AB AC AD EF EG EH")
  player.stick_letters(tab, player.answer)
  ask_to_place(tab, "DEAD")
  expect labels_on(tab, 8) == ["F", "DEAD"] and tab.is_visible("DEAD goes on nozzle 8.")
  dock(tab)
  expect stars(tab) == 2
}

test "seeing the button is free, but asking about a label that's right already still counts" {
  set_time_limit(5m)
  asks = each(false, true)
  tab = trainer_after("AB AC AD EF EG EH")
  player.label_all(tab, player.answer, 8)
  expect is_button_shown(tab, "H")
  if asks {
    ask_to_place(tab, "H")
    expect labels_on(tab, 2) == ["H"] and not is_button_shown(tab, "H")
  }

  dock(tab)
  expect stars(tab) == if asks { 2 } else { 3 }
}

test "the next mission has its own placement, and a Lifeboat pays no fuel for it" {
  set_time_limit(120s)
  tab = trainer_after("AB AC")
  ask_to_place(tab, "A")
  tab.visit("/?capsule=lifeboat-1")
  tab.click("Board")
  expect tab.count(css(".placed")) == 0
  fire_all(tab, "BC CG", prices: [4, 2])
  ask_to_place(tab, "G")
  expect labels_on(tab, 4) == ["G"] and tab.texts(css(".placed")) == ["G goes on nozzle 4."]
  expect player.fuel(tab) == ["Fuel: 13 units", "Spent: 6 · Par: 15"]
}

test "a missed flight neither uses the placement up nor gives it back" {
  set_time_limit(5m)
  has_asked = each(false, true)
  tab = trainer_after("AB AC")
  if has_asked { ask_to_place(tab, "A") }
  player.label_all(tab, player.answer, 1)
  dock(tab)
  tab.click("Fix the diagram")
  expect is_button_shown(tab, "DEAD") == not has_asked
}

test "two tabs share one placement" {
  set_time_limit(120s)
  (one, other) = (trainer_after("AB AC"), player.sit_down())
  other.click("Label C")
  expect other.is_visible(place_button)
  ask_to_place(one, "A")
  expect not other.is_visible(place_button) and other.is_visible("A goes on nozzle 5.")
}

test "a tab that slept through the asking, or through a change of capsule, places nothing" {
  set_time_limit(120s)
  number = each(11, 12)
  var elsewhere = Mission(Serial { model: :trainer, number })
  mission.fire_all(edit elsewhere, samples.pairs_of("AB AC AD"))
  if number == 11 { _ = elsewhere.ask_to_place(:letter(:a)) }
  tab = player.sit_down()
  tab.store(:local, "mission", json.encode(elsewhere), is_heard: false)
  ask_to_place(tab, "C")
  expect player.saved_text(tab) == json.encode(elsewhere)
  expect tab.texts(css(".placement")).join("")
    == if number == 11 { "A goes on nozzle 5." } else { "" }
}

test "leaving a capsule and coming back doesn't win the third star back" {
  set_time_limit(120s)
  tab = player.sit_down()
  if each("asked", "saved with no test") == "asked" {
    fire_all(tab, "AB AC")
    ask_to_place(tab, "A")
  } else {
    tab.store(:local, "mission", old_saves.placement_with_no_reading)
  }

  tab.click("Label A")
  tab.click("Or peel it off")
  tab.visit("/?capsule=trainer-3")
  tab.click("Board")
  tab.visit("/?capsule=trainer-11")
  expect tab.texts(css(".serial")) == ["Trainer 11 Played before: 2 stars at most"]
  expect is_button_shown(tab, "B")
}

test "a placement is asked for by keyboard, and the focus stays in the tray" {
  set_time_limit(120s)
  tab = trainer_after("EG EH")
  tab.focus("Label H")
  for key in ["enter", "tab", "tab"] { tab.press(key) }
  expect tab.is_focused(place_button)
  tab.press(each("enter", "space"))
  expect labels_on(tab, 2) == ["H"] and tab.is_focused(css(".tray"))
  expect tab.texts(css(".placement[role=status]")) == ["H goes on nozzle 2."]
}

test "on a phone, the button fits and is big enough to tap" {
  set_time_limit(120s)
  tab = player.open_on_phone("/", each(320, 390, 430), 640)
  tab.set_frame_rate(4)
  fire_all(tab, "AB AC")

  // The label is scrolled to where Fire was, and a tap there at once would be a double tap.
  wait(1s)
  tab.tap("Label C")
  expect not tab.overflows_horizontally(css("html"))
    and tab.bounding_box(place_button).height >= 36.0

  // Likewise, the button is scrolled to where the label was.
  wait(1s)
  tab.tap(place_button)
  expect labels_on(tab, 4) == ["C"] and tab.is_visible("C goes on nozzle 4.")
}

test "in a narrow tray, pressing the button twice doesn't also guess the rest" {
  set_time_limit(120s)
  (tests, loose) = each(("AB AC", "A B D E F G H DEAD"), ("", "A B C D E F G H DEAD"))
  tab = trainer_after(tests)
  tab.resize(360, 2200)
  tab.click("Label C")
  tab.point_at(place_button, 100.0, 8.0)
  for _ in 0..2 {
    tab.pointer_down()
    tab.pointer_up()
  }

  expect loose_labels(tab) == loose
}

fn is_declined(tab: BrowserTab, label: Str) -> Bool {
  tab.texts(css(".placement[role=status]")) == ["The readings don't settle {label} yet."]
}

test "asking about a label that the readings don't settle moves nothing, and costs nothing" {
  set_time_limit(5m)
  tab = player.sit_down()
  ask_to_place(tab, "A")
  expect is_declined(tab, "A") and loose_labels(tab) == "A B C D E F G H DEAD"
  tab.visit("/?capsule=trainer-3")
  expect tab.texts(css(".serial")) == ["Trainer 3"]
  tab.visit("/?capsule=trainer-11")
  expect tab.texts(css(".serial")) == ["Trainer 11"]

  // A could be on 5 or 6.
  fire(tab, "AB")
  ask_to_place(tab, "A")
  expect is_declined(tab, "A")
  fire_all(tab, "AC AD EF EG EH")
  player.label_all(tab, player.answer, 8)
  dock(tab)
  expect stars(tab) == 3
}

test "a label that was never fired is placed once it's settled by elimination" {
  set_time_limit(120s)
  tab = trainer_after("AB AC AD")
  ask_to_place(tab, "DEAD")
  expect is_declined(tab, "DEAD")
  fire_all(tab, "EG EH")
  ask_to_place(tab, "F")
  expect labels_on(tab, 8) == ["F"] and not is_button_shown(tab, "DEAD")
}

test "a right label that the readings don't settle is declined, and stays where it is" {
  set_time_limit(120s)
  tab = player.sit_down()
  tab.visit("/?capsule=derelict-777")
  fire_all(tab, "AB AC AD")
  stick(tab, "B", 4)
  ask_to_place(tab, "B")
  expect is_declined(tab, "B") and labels_on(tab, 4) == ["B"]
  ask_to_place(tab, "D")
  expect labels_on(tab, 8) == ["D"]
}

test "ground control's no is gone once there's another reading, or another tab's capsule" {
  set_time_limit(120s)
  tests = each("AB", "")
  tab = trainer_after(tests)
  ask_to_place(tab, "A")
  expect is_declined(tab, "A")
  if tests == "AB" { fire(tab, "AC") } else { player.sit_down().visit("/?capsule=trainer-3") }
  expect tab.texts(css(".placement")).join("") == "" and is_button_shown(tab, "A")
}

test "ground control's no outlasts a replay, but not a choice, Escape or a reload" {
  set_time_limit(120s)
  tab = trainer_after("AB CD")
  ask_to_place(tab, "A")
  tab.click("Show A + B")
  expect is_declined(tab, "A")
  player.flip(tab, "AB")
  tab.click("Replay A + B (free)")
  expect is_declined(tab, "A")
  for _ in 0..2 {
    tab.click("Nozzle 3")
    expect not is_declined(tab, "A")
  }

  for leaving in ["escape", "reload"] {
    ask_to_place(tab, "A")
    expect is_declined(tab, "A")
    if leaving == "escape" { tab.press("escape") } else { tab.reload() }
    expect not is_declined(tab, "A")
  }

  tab.click("Label A")
  expect tab.is_visible(place_button) and tab.is_visible("It costs the third star.")
}

test "a placed label that's moved is still named in the tray, and counts for nothing in the log" {
  set_time_limit(120s)
  tab = trainer_after("AB AC")
  ask_to_place(tab, "A")
  stick(tab, "A", 1)
  stick(tab, "B", 6)
  expect tab.is_visible("A goes on nozzle 5.") and tab.texts(css(".check")) == ["clash", "–"]
  expect tab.texts(css(".suspects")) == ["600 wirings are still possible"]
}
