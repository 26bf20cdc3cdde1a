import test_tabs { css, open_tab }

with test_tabs

test "the diagram gives each nozzle's push and spin" {
  tab = open_tab("/")
  expect tab.texts(css(".callout.left .figures")) == ["0 −1 −1", "+1 0 +3", "+1 0 −3", "0 +1 +1"]
  expect tab.texts(css(".callout.right .figures")) == ["0 −1 +1", "−1 0 −3", "−1 0 +3", "0 +1 −1"]
}

test "each arrow points the way that its number says" {
  tab = open_tab("/")

  // A straight arrow's shaft is drawn toward its head, and a round one's head is in a top corner.
  strokes = [
    ("2 .sideways", "M5 12h14"), ("6 .sideways", "M19 12H5"), ("4 .forward", "M12 19V5"),
    ("1 .forward", "M12 5v14"), ("2 .spin", "M21 3"), ("1 .spin", "M3 3"),
  ]
  for (figure, stroke) in strokes {
    expect (tab.attribute(css("#callout-{figure} path"), "d") else "").contains(stroke)
  }
}
