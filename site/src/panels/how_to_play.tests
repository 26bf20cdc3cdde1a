import test_tabs { css }
import ../player

with test_tabs

test "How to play adds up its example, and keys spend no fuel behind it" {
  tab = player.sit_down()
  tab.click("How to play")
  expect tab.texts(css(".sum dd")) == ["+1 0 +3", "0 +1 +1", "+1 +1 +4"]
  for key in ["a", "b", "t"] { tab.press(key) }
  tab.click("Roger")
  expect tab.is_visible("Fuel: 16 units")
}

test "on a phone, How to play opens at its top" {
  tab = player.sit_down()
  tab.resize(360, 640)
  tab.click("How to play")
  expect tab.bounding_box(css("dialog h2")).y >= 0.0
}

test "How to play mentions the placement, its price, and which labels it will place" {
  tab = player.sit_down()
  tab.click("How to play")
  expect tab.has_text(css("dialog"), "ask ground control to place it. That costs the third star.")
  expect tab.has_text(css("dialog"), "It will only place a label that your readings settle")
}

test "the briefing and How to play explain surveys, in the same words for every Lifeboat" {
  set_time_limit(120s)
  tab = player.board_lifeboat()
  tab.click("How to play")
  words = tab.texts(css(".advice, dialog"))
  expect words.size == 2 and words.all(text => text.contains("two groups of four"))
  tab.visit("/?capsule=lifeboat-9999")
  tab.click("How to play")
  expect tab.texts(css(".advice, dialog")) == words
}
