// The page as a whole. Each feature's tests are beside its code.
import test_tabs { BrowserTab, TestColor, css, open_tab, wait }
import ./player { ink_at }

with test_tabs

test "README.md's first game runs as it's shown, from the first test to three stars" {
  set_time_limit(120s)
  tab = player.trainer_after("AB")
  expect tab.is_visible("A + B must be nozzles 5 and 6, either way round.")
  player.fire_all(tab, "AC AD EG EH")
  expect tab.is_visible("1 wiring fits the readings")

  // The window is tall, so that nothing has to be scrolled to in a drag.
  tab.resize(1280, 1000)
  for at, letter in "GHECABDF".bytes { tab.drag("Label {Char(letter)}", "Nozzle {at + 1}") }
  tab.drag("Label DEAD", css("#callout-8"))
  expect player.log_rows(tab) == [
    "A + B −1 −1 −2 fits",
    "A + C 0 0 +2 fits",
    "A + D −1 −1 +4 fits",
    "E + G +1 −1 −4 fits",
    "E + H +2 0 0 fits",
  ]
  player.dock(tab)
  expect tab.is_visible("Hard dock!") and player.stars(tab) == 3
}

test "both screens fit a phone, and the flight begins in view" {
  tab = player.sit_down()
  tab.resize(360, 560)
  player.fire(tab, "AB")
  tab.click("Or guess the rest")
  expect not tab.overflows_horizontally(css("html"))
  expect not tab.overflows_horizontally(css(".readings"))
  tab.click("Dock by this diagram")
  expect tab.bounding_box(css("#approach")).y > -1.0
  expect not tab.overflows_horizontally(css("html"))
}

fn is_focus_in_view(tab: BrowserTab, window_height: Int) -> Bool {
  box = tab.bounding_box(css(":focus"))
  0.0 <= box.y + box.height / 2.0 <= F64(window_height)
}

test "in a short window, tabbing to Dock brings it into view" {
  tab = player.sit_down()
  player.label_all(tab, player.answer, 8)
  tab.resize(840, 390)
  tab.focus("Mute")
  tab.focus("Label DEAD")
  tab.press("tab")
  expect tab.is_focused("Dock by this diagram") and is_focus_in_view(tab, 390)
}

test "each control comes into view as it's tabbed to, whatever the window's shape" {
  set_time_limit(5m)
  (width, height) = each((360, 560), (740, 340), (768, 900), (960, 470), (1079, 690), (1280, 400))
  tab = player.sit_down()
  player.fire(tab, "AB")
  tab.click("Or guess the rest")
  tab.resize(width, height)
  tab.focus("Mute")
  while not tab.is_focused("Dock by this diagram") {
    tab.press("tab")
    expect is_focus_in_view(tab, height)
  }
}

test "random play never panics" {
  set_time_limit(120s)
  tab = player.sit_down()
  tab.run_random_steps(80)
}

// Plays the same moves on any trainer, and notes what the page shows along the way.
fn sights_on_trainer(number: Int) -> (List<Text>, List<TestColor>) {
  tab = open_tab("/?capsule=trainer-{number}", browser: "trainer {number}")
  tab.set_frame_rate(4)
  var screens: List<Text> = [tab.screen()]
  for letters in ["AB", "EF"] {
    player.fire(tab, letters)
    screens.push(tab.screen())
  }

  tab.click("Explain E + F")
  player.label_all(tab, player.answer, 8)
  for letter in ["C", "F"] { tab.click("Switch {letter}") }
  wait(3s)
  screens.push(tab.screen())

  var colors = List<TestColor>()
  for (right, ahead) in [(1.0, 3.4), (1.4, 3.0), (2.4, -3.0), (1.0, -3.4)] {
    colors += [ink_at(tab, right, ahead), ink_at(tab, -right, ahead)]
  }

  (screens.map(screen => screen.replace("Trainer {number}", "")), colors)
}

// Trainers 11 and 464 read alike for A + B and E + F, but differ in every switch's nozzle and in
// which is dead. The labels are all right for the first, and all wrong for the second.
test "before a flight, two wirings that read alike look alike" {
  set_time_limit(120s)
  expect sights_on_trainer(11) == sights_on_trainer(464)
}
