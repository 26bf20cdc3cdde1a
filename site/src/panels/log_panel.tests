import test_tabs { css }
import ../player { fire, stick }

with test_tabs

test "the log lists the tests in order, and puts an earlier one back on the dials" {
  tab = player.sit_down()
  expect tab.is_visible("No tests yet.")
  fire(tab, "CD")
  fire(tab, "AB")
  expect player.log_rows(tab) == ["C + D −1 +1 +4 –", "A + B −1 −1 −2 –"]
  tab.click("Show C + D")
  expect player.readouts(tab) == ["−1", "+1", "+4"]
  expect tab.is_visible("Fuel: 12 units")
}

test "the log checks the diagram against the reading, and not against the answer" {
  tab = player.sit_down()
  fire(tab, "AB")
  stick(tab, "A", 6)
  expect tab.texts(css(".check")) == ["–"]
  stick(tab, "B", 5)
  expect tab.texts(css(".check")) == ["fits"]
  stick(tab, "DEAD", 5)
  expect tab.texts(css(".check")) == ["clash"]
}

test "while the dead tag is in the tray, the log says which nozzle would have to be dead" {
  set_time_limit(120s)
  tab = player.sit_down()
  fire(tab, "EF")
  stick(tab, "E", 3)
  for (label, nozzle, check) in [
    ("F", 8, "fits if 8 is dead"),
    ("F", 4, "fits if 4 is dead"),
    ("F", 8, "fits if 8 is dead"),
    ("E", 2, "clash"),
    ("E", 3, "fits if 8 is dead"),
    ("DEAD", 8, "fits"),
    ("DEAD", 1, "clash"),
  ] {
    stick(tab, label, nozzle)
    expect tab.texts(css(".check")) == [check]
  }
}

test "a test that fits if a nozzle is dead neither overflows the log nor makes it taller" {
  set_time_limit(5m)
  tab = player.trainer_after("AC AB EF")
  stick(tab, "E", 3)
  for width in [320, 390, 740, 1080] {
    tab.resize(width, 900)
    height = tab.bounding_box(css(".log tbody")).height
    stick(tab, "F", 8)
    expect tab.is_visible("fits if 8 is dead")
    expect not tab.overflows_horizontally(css("html, .readings, .readings div"))
    expect (tab.bounding_box(css(".log tbody")).height - height).abs() < 0.1
    tab.click("Label F")
    tab.click("Or peel it off")
  }
}

test "the count of wirings falls with each test, down to one" {
  tab = player.sit_down()
  expect tab.texts(css(".suspects")) == ["322,560 wirings are still possible"]
  for (letters, count) in [("AB", "8,640"), ("AC", "600"), ("AD", "96"), ("EG", "8"), ("EH", "1")] {
    fire(tab, letters)
    expect tab.texts(css(".suspects strong")) == [count]
    expect tab.has_text(css(".advice"), "all the data you need") == (count == "1")
  }
}
