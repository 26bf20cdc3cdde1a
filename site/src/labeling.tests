import test_tabs { open_tab }
import ./player { labels_on, loose_labels, stick }

with test_tabs

test "a label and a nozzle can be chosen in either order" {
  tab = open_tab("/")
  stick(tab, "C", 2)
  tab.click("Nozzle 7")
  expect tab.is_visible("Now choose a label for nozzle 7.")
  tab.click("Label DEAD")
  expect labels_on(tab, 2) == ["C"] and labels_on(tab, 7) == ["DEAD"]
  expect loose_labels(tab) == "A B D E F G H"
}

test "two letters on the diagram trade places, and the dead tag joins one" {
  tab = open_tab("/")
  stick(tab, "A", 1)
  stick(tab, "B", 8)
  for label in ["A", "B", "DEAD", "A"] { tab.click("Label {label}") }
  expect labels_on(tab, 1) == ["B"] and labels_on(tab, 8) == ["A", "DEAD"]
}

test "a label can be peeled off" {
  tab = open_tab("/")
  stick(tab, "E", 3)
  tab.click("Label E")
  tab.click("Or peel it off")
  expect loose_labels(tab) == "A B C D E F G H DEAD"
}

test "a label that's pressed twice is put down again" {
  tab = open_tab("/")
  tab.click("Label E")
  stick(tab, "E", 3)
  expect labels_on(tab, 3).is_empty()
}
