import test_tabs { BrowserTab, css }
import ../player { fire, flip }

with test_tabs

fn caption(tab: BrowserTab) -> List<Text> { tab.texts(css(".camera figcaption")) }

test "a Trainer's camera poses the puzzle, and its gauge groups the units in twos" {
  tab = player.sit_down()
  expect caption(tab) == ["The labels have floated off. Which switch fires which nozzle?"]
  expect tab.count(css(".tank.in-pairs")) == 1
}

test "a Lifeboat's camera is in its chart, and its gauge's units aren't grouped" {
  tab = player.board_lifeboat()
  expect caption(tab) == ["No drift yet"] and tab.count(css(".chart .camera")) == 1
  expect tab.count(css(".tank")) == 1 and tab.count(css(".tank.in-pairs")) == 0
}

test "an empty tank says so with no switch up, or with one" {
  set_time_limit(120s)
  tab = player.trainer_after("CD BH AB AC AD BC BD AH")
  expect tab.is_disabled("Out of fuel")
  flip(tab, "E")
  expect tab.is_disabled("Out of fuel")
}

test "a screen reader is told each reading in words" {
  set_time_limit(120s)
  tab = player.sit_down()
  for (letters, status) in [
    ("CD", "C + D: 1 left, 1 forward, 4 clockwise"),
    ("BH", "B + H: no movement"),
    ("AB", "A + B: 1 left, 1 back, 2 counterclockwise"),
  ] {
    fire(tab, letters)
    expect tab.texts(css(".instruments [role=status]")) == [status]
  }
}
