import test_tabs { css, open_tab }

with test_tabs

test "the diagram gives each nozzle's push and spin" {
  tab = open_tab("/")
  expect tab.texts(css(".callout.left .figures")) == ["0 −1 −1", "+1 0 +3", "+1 0 −3", "0 +1 +1"]
  expect tab.texts(css(".callout.right .figures")) == ["0 −1 +1", "−1 0 −3", "−1 0 +3", "0 +1 −1"]
}

test "the page stays muted after a reload" {
  tab = open_tab("/")
  tab.click("Mute")
  tab.reload()
  tab.click("Unmute")
  expect tab.is_visible("Mute")
}
