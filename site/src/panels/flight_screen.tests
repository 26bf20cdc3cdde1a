import test_tabs { BrowserTab, css, wait }
import ../player { label_all, stick }

with test_tabs

test "the autopilot waits for the last label" {
  tab = player.sit_down()
  expect tab.is_disabled("9 labels to go")
  player.stick_letters(tab, player.answer)
  expect tab.is_disabled("1 label to go")
  stick(tab, "DEAD", 1)
  expect tab.is_enabled("Dock by this diagram")
}

test "with a right diagram, each burn goes as planned and the capsule ends at the port" {
  set_time_limit(120s)
  tab = player.sit_down()
  label_all(tab, player.answer, 8)
  tab.click("Dock by this diagram")
  wait(4s)
  expect tab.texts(css(".result")) == ["as planned", "as planned", "–", "–", "–", "–"]
  expect not player.is_hull_at(tab, "#approach", 0.43, 0.49)

  // In the approach, nozzle 4 has a jet, and the dead nozzle beside it has none.
  wait(6s)
  expect player.color_at(tab, "#approach", 0.15, 0.482).b > 150
  expect player.color_at(tab, "#approach", 0.15, 0.518).b < 80
  wait(8s)
  expect tab.texts(css(".result")) == List.filled(6, "as planned")
  expect tab.texts(css(".burns b")) == ["D H", "B E", "B D", "E H", "B C E", "A G"]
  expect player.is_hull_at(tab, "#approach", 0.43, 0.49)
}

test "the autopilot fires a dead nozzle that the diagram says is working" {
  tab = player.sit_down()
  label_all(tab, player.answer, 1)
  tab.click("Dock by this diagram")
  tab.click("Skip to the end")
  expect tab.texts(css(".burns li"))[4] == "Approach C F misfired"

  // It ends above the solar array, and there's only an outline at the port.
  expect player.is_hull_at(tab, "#approach", 0.44, 0.23)
  expect not player.is_hull_at(tab, "#approach", 0.5, 0.745)
  tab.click("Watch again")
  expect tab.texts(css(".burns li"))[4] == "Approach C F –"
}

test "a jet comes from the switch's real nozzle, and not from the one on the diagram" {
  tab = player.sit_down()
  label_all(tab, "GEHCABDF", 8)
  tab.click("Dock by this diagram")
  wait(1750ms)

  // E is labeled as the left of the nose, but is really the left of the tail.
  expect player.color_at(tab, "#approach", 0.178, 0.6456).b > 150
  expect player.color_at(tab, "#approach", 0.185, 0.543).b < 80
}

// The green lines are dashed or thin, so this looks along a short row.
fn is_green_near(tab: BrowserTab, across: F64, down: F64) -> Bool {
  List
    .filled_by(16, step => player.color_at(tab, "#approach", across + 0.001 * F64(step), down))
    .any(color => color.g > 90 and color.g > color.r + 30 and color.g > color.b)
}

test "the green outline ends at the port, while the real capsule drifts away" {
  tab = player.sit_down()
  label_all(tab, player.answer, 1)
  player.dock(tab)
  expect tab.is_visible("Adrift")

  // These cross the outline's tail, and a dash of the track that leads to it.
  expect is_green_near(tab, 0.47, 0.745) and is_green_near(tab, 0.3, 0.7618)
  expect not is_green_near(tab, 0.3, 0.745)
}

test "against the Earth, the outline is fully green, with a dark edge on each side" {
  set_time_limit(120s)
  tab = player.sit_down()
  label_all(tab, "GEHCABDF", 8)
  player.dock(tab)

  // This row crosses the outline's tail, with the camera pulled far back.
  row = List.filled_by(16, at => player.color_at(tab, "#approach", 0.6 + 0.001 * F64(at), 0.9))
  green = row.find_where(color => color.g > 225 and color.b < 175) else panic("nothing is green")
  for side in [row[..green], row[green..]] { expect side.any(color => color.b < 40) }
  expect row[0].b > 100
}

// This capsule would have latched about a second later.
test "a flight that has neither docked nor crashed after 18 seconds ends as Adrift" {
  set_time_limit(120s)
  tab = player.sit_down("/?capsule=derelict-183")
  label_all(tab, "DBGAHCEF", 4)
  expect tab.is_visible("Every label is on. You can still move them.")
  tab.click("Dock by this diagram")
  wait(17500ms)
  expect not tab.is_visible("Adrift")
  wait(1s)
  expect tab.is_visible("Adrift") and player.stars(tab) == 0 and tab.is_visible("Fix the diagram")
  expect tab.texts(css(".burns li:has(.bad) > :first-child"))
    == ["Stop turning", "Stop sliding", "Approach"]
  expect tab.texts(css(".result.good")) == List.filled(3, "as planned")
}
