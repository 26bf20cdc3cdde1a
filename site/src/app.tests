import test_tabs { css, open_tab }
import ./player

with test_tabs

test "the diagram gives each nozzle's push and spin" {
  tab = open_tab("/")
  expect tab.texts(css(".callout.left .figures")) == ["0 −1 −1", "+1 0 +3", "+1 0 −3", "0 +1 +1"]
  expect tab.texts(css(".callout.right .figures")) == ["0 −1 +1", "−1 0 −3", "−1 0 +3", "0 +1 −1"]
}

test "the page stays muted after a reload" {
  tab = open_tab("/")
  tab.click("Mute")
  tab.reload()
  tab.click("Unmute")
  expect tab.is_visible("Mute")
}

test "both screens fit a phone, and the flight begins in view" {
  tab = player.sit_down()
  tab.resize(360, 560)
  player.fire(tab, "AB")
  tab.click("Or guess the rest")
  expect not tab.overflows_horizontally(css("html"))
  expect not tab.overflows_horizontally(css(".readings"))
  tab.click("Dock by this diagram")
  expect tab.bounding_box(css("#approach")).y > -1.0
  expect not tab.overflows_horizontally(css("html"))
}
