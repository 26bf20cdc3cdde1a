import test_tabs { open_tab }

with test_tabs

test "the page stays muted after a reload" {
  tab = open_tab("/")
  tab.click("Mute")
  tab.reload()
  tab.click("Unmute")
  expect tab.is_visible("Mute")
}
