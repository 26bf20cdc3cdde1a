// What earlier pages saved still loads. Each folder in old_saves/ is from one page, oldest first.
import json
import test_tabs { css }
import ./player { reopen }
import ./rules/mission { Mission }
import ./rules/records { Records }

with test_tabs

// This page had four models.
const mission_with_no_chart: Str = embed "old_saves/1_before_lifeboats/mission_with_no_chart.json"

const records_with_no_lifeboat: Str =
  embed "old_saves/1_before_lifeboats/records_with_no_lifeboat.json"

// This one had the Lifeboat, but ground control couldn't place a label yet.
const derelict_with_no_placement: Str =
  embed "old_saves/2_before_placements/derelict_with_no_placement.json"

const lifeboat_with_no_placement: Str =
  embed "old_saves/2_before_placements/lifeboat_with_no_placement.json"

// Here it would place any label, settled or not. This is Trainer 11, with A placed.
pub const placement_with_no_reading: Str =
  embed "old_saves/3_before_settling/placement_with_no_reading.json"

test "a mission and best stars that were saved with no star limits still load" {
  tab = player.sit_down()
  player.fire(tab, "CD")
  text = player.saved_text(tab)
  expect text.contains(`,"star_limit":3`)
  tab.store(:local, "mission", text.replace(`,"star_limit":3`, ""))
  tab.store(:local, "records", `{"stars":{"derelict":2}}`)
  tab.reload()
  expect tab.is_visible("Fuel: 14 units") and tab.texts(css(".serial")) == ["Trainer 11"]
  tab.click("New capsule")
  expect player.best_stars(tab, "derelict") == "Best: 2 of 3 stars"
}

test "a mission, best stars and played capsules from before the Lifeboat load with nothing lost" {
  tab = player.sit_down()
  tab.store(:local, "mission", mission_with_no_chart)
  tab.store(:local, "records", records_with_no_lifeboat)
  tab.reload()
  expect tab.count(css(".toast")) == 0 and tab.count(css(".chart")) == 0
  expect tab.texts(css(".serial")) == ["Trainer 11"] and tab.is_visible("Fuel: 14 units")
  expect player.log_rows(tab) == ["A + B −1 −1 −2 –"]
  expect player.labels_on(tab, 2) == ["A", "DEAD"]
  tab.click("New capsule")
  expect player.best_stars(tab, "freighter") == "Best: 2 of 3 stars"
  expect player.best_stars(tab, "lifeboat") == "Best: 0 of 3 stars"
  tab.visit("/?capsule=freighter-1")
  tab.click("Board")
  expect tab.texts(css(".serial")) == ["Freighter 1 Played before: 1 star at most"]
  tab.visit("/?capsule=prototype-5")
  expect tab.texts(css(".serial")) == ["Prototype 5 Played before: 2 stars at most"]
}

test "a Derelict from before labels could be placed loses nothing, and can have one placed" {
  tab = reopen(derelict_with_no_placement)
  expect tab.count(css(".toast")) == 0 and tab.texts(css(".serial")) == ["Derelict 777"]
  expect player.log_rows(tab) == ["A + B +1 0 −1 –", "A + C 0 0 −4 –", "A + D 0 +1 −2 –"]
  tab.click("Show A + B")
  expect tab.has_text(css(".explanation"), "either way round")
  player.ask_to_place(tab, "D")
  expect player.labels_on(tab, 8) == ["D"]
  expect tab.is_visible("Fuel: 6 units") and tab.count(css(".callout .figures")) == 0
}

test "a Lifeboat from before labels could be placed loses nothing, and can have one placed" {
  tab = reopen(lifeboat_with_no_placement)
  expect tab.count(css(".toast")) == 0 and tab.texts(css(".serial")) == ["Lifeboat 1813"]
  expect player.fuel(tab) == ["Fuel: 11 units", "Spent: 2 · Par: 9"]
  expect player.labels_on(tab, 1) == ["A"]
  player.fire(tab, "AC", 1)
  player.ask_to_place(tab, "A")
  expect player.labels_on(tab, 2) == ["A"]
}

test "a mission whose readings don't settle its placed label loads as it was" {
  set_time_limit(120s)
  tab = reopen(placement_with_no_reading)
  expect tab.count(css(".toast")) == 0 and tab.is_visible("No tests yet.")
  expect player.labels_on(tab, 5) == ["A"] and tab.is_visible("A goes on nozzle 5.")
  tab.click("Label B")
  expect tab.has_text(css(".tray"), "Now choose a nozzle")
    and not tab.is_visible(player.place_button)
  tab.press("escape")
  player.label_all(tab, player.answer, 8)
  player.dock(tab)
  expect player.stars(tab) == 2
}

test "an old save is written back in the same words, whatever the code now calls its fields" {
  for text in [
    mission_with_no_chart,
    derelict_with_no_placement,
    lifeboat_with_no_placement,
    placement_with_no_reading,
  ] {
    expect Mission.from_saved(text).map(loaded => json.encode(loaded)) == text.trim()
  }

  expect json.encode(json.decode<Records>(records_with_no_lifeboat))
    == records_with_no_lifeboat.trim()
}
