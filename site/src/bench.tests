import test_tabs { BrowserTab, TestColor, css, wait }
import ./player { fuel, readouts }

with test_tabs

test "a test shows the sum of two nozzles, and costs two units" {
  tab = player.sit_down()
  expect fuel(tab) == ["Fuel: 16 units", "8 tests left"]
  player.fire(tab, "CD")
  expect readouts(tab) == ["−1", "+1", "+4"]
  expect fuel(tab) == ["Fuel: 14 units", "7 tests left"]
  expect tab.count(css(".tank .full")) == 14
}

test "it takes two switches to fire, and a third knocks down the first" {
  tab = player.sit_down()
  expect tab.is_disabled("Flip two switches")
  tab.click("Switch H")
  expect tab.is_disabled("Flip one more")
  tab.click("Switch C")
  tab.click("Switch A")
  expect tab.is_enabled("Fire A + C (2 units)")
  tab.click("Switch C")
  expect player.switches_up(tab) == "A"
}

test "an empty tank refuses a new pair, but replays an old one" {
  tab = player.trainer_after("AB AC AD AE AF AG AH BC")
  tab.click("Switch D")
  tab.click("Switch F")
  expect tab.is_disabled("Out of fuel")
  tab.click("Switch A")
  tab.click("Replay A + F (free)")
  expect readouts(tab) == ["0", "−1", "+1"]
  expect fuel(tab) == ["Fuel: 0 units", "0 tests left"]
}

test "each needle comes to rest at its reading" {
  tab = player.sit_down()
  player.fire(tab, "CD")
  wait(3s)

  // The dials' centers are at 60, 180 and 300 across, and 58 down.
  expect player.color_at(tab, "#gauges", 49.0 / 360.0, 47.0 / 116.0)
    == TestColor { r: 95, g: 212, b: 255, a: 255 }
  expect player.color_at(tab, "#gauges", 169.0 / 360.0, 47.0 / 116.0)
    == TestColor { r: 182, g: 240, b: 110, a: 255 }
  expect player.color_at(tab, "#gauges", 315.0 / 360.0, 0.5)
    == TestColor { r: 255, g: 158, b: 203, a: 255 }
}

test "the camera shows the capsule drift the way that the instruments say" {
  tab = player.sit_down()
  expect player.is_hull_at(tab, "#camera", 0.49, 0.54)

  // C + D pushes forward and to the left.
  player.fire(tab, "CD")
  wait(3s)
  expect tab.is_visible("Drift after C + D")
  expect player.is_hull_at(tab, "#camera", 0.37, 0.37)
  expect not player.is_hull_at(tab, "#camera", 0.49, 0.54)

  // It also spins clockwise, which swings the tail out to the left.
  expect player.is_hull_at(tab, "#camera", 0.319, 0.431)
}

test "a needle stops short of the number that it points at" {
  set_time_limit(120s)
  tab = player.sit_down()

  // This looks up the first dial's needle, which is blue, and on through its gray 0.
  line = List.filled_by(
    28,
    step => player.color_at(tab, "#gauges", 60.0 / 360.0, (38.0 - F64(step)) / 116.0),
  )
  tip = line.find_last_where(color => color.b > color.r + 100) else panic("there's no needle")
  number = line.find_where(color => color.r > 110) else panic("there's no number")
  expect tip + 2 < number
}
