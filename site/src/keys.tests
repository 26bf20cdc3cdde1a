import test_tabs { css }
import ./player

with test_tabs

test "letters flip switches, unless a nozzle is waiting for its label" {
  tab = player.sit_down()
  for key in ["c", "t", "d", "t", "t", "3", "e", "8", "x", "1", "escape", "g"] { tab.press(key) }
  expect player.log_rows(tab) == ["C + D −1 +1 +4 –"]
  expect player.labels_on(tab, 3) == ["E"] and player.labels_on(tab, 8) == ["DEAD"]
  expect player.switches_up(tab) == "G"
}

test "keys do nothing while a flight is on the screen" {
  tab = player.sit_down()
  player.label_all(tab, player.answer, 1)
  player.dock(tab)
  for key in ["a", "b", "t", "3"] { tab.press(key) }
  tab.click("Fix the diagram")
  expect tab.is_visible("Fuel: 16 units") and tab.count(css("main [aria-pressed=true]")) == 0
}
