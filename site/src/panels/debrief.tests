import test_tabs { css }
import ../player { dock, fire, label_all, stick }

with test_tabs

test "the verdict waits for the end of the flight" {
  set_time_limit(120s)
  tab = player.sit_down()
  label_all(tab, player.answer, 8)
  tab.click("Dock by this diagram")
  expect not tab.is_visible("Hard dock!")
  tab.click("Skip to the end")
  expect tab.is_visible("Hard dock!") and player.stars(tab) == 3
}

test "asking ground control costs the third star" {
  set_time_limit(120s)
  tab = player.sit_down()
  fire(tab, "AB")
  fire(tab, "AC")
  tab.click("Explain A + C")
  label_all(tab, player.answer, 8)
  dock(tab)
  expect player.goals_met(tab) == ["Docked", "Every label right on the first flight"]
}

test "swapping two nozzles that only ever fire together docks by luck" {
  tab = player.sit_down()
  label_all(tab, "AHECGBDF", 8)
  dock(tab)
  expect tab.is_visible("Docked, by luck") and player.stars(tab) == 1
  expect tab.texts(css(".answer .wrong")) == ["1 G not A", "5 A not G"]
}

test "after a miss, the diagram can be fixed, with no fuel given back" {
  set_time_limit(120s)
  tab = player.sit_down()
  fire(tab, "AF")
  label_all(tab, player.answer, 1)
  dock(tab)
  expect tab.is_visible("Adrift") and tab.count(css(".answer")) == 0
  tab.click("Fix the diagram")
  expect tab.is_visible("Fuel: 14 units")
  stick(tab, "DEAD", 8)
  dock(tab)
  expect tab.is_visible("Hard dock!") and player.stars(tab) == 1
}

test "giving up shows the real wiring beside each mistake" {
  set_time_limit(120s)
  tab = player.sit_down()
  label_all(tab, "GEHCABDF", 8)
  dock(tab)
  tab.click("Give up and see the wiring")
  expect tab.texts(css(".answer li"))
    == ["1 G", "2 H not E", "3 E not H", "4 C", "5 A", "6 B", "7 D", "8 F dead"]
  expect not tab.is_visible("Fix the diagram")
}

test "swapping a brake with the dead nozzle hits the station" {
  tab = player.sit_down()
  label_all(tab, "GHECFBDA", 8)
  dock(tab)
  expect tab.is_visible("That was the station") and tab.count(css(".stars")) == 0
}

test "a Lifeboat's third star needs par, and a cheapest survey is shown beside what was spent" {
  set_time_limit(120s)
  (extra, spent, stars) = each(("", 15, 3), (" GH", 17, 2))
  tab = player.board_lifeboat()
  player.fire_survey(tab)
  if extra != "" { fire(tab, "GH") }
  label_all(tab, player.lifeboat_answer, 1)
  dock(tab)
  expect player.stars(tab) == stars
  expect tab.is_visible("…at par or under, with no hints")
  expect tab.texts(css(".reckoning dt")) == ["You spent {spent} units", "A cheapest survey: 15"]
  expect tab.texts(css(".reckoning dd")) == ["BC CG DG EF AH EH{extra}", "BC CG DG", "EF AH EH"]
  tab.click("Next capsule")
  expect player.best_stars(tab, "lifeboat") == "Best: {stars} of 3 stars"
}

test "after a miss, the cheapest survey stays hidden until the player gives up" {
  set_time_limit(120s)
  tab = player.board_lifeboat()
  label_all(tab, "ABCDEFGH", 2)
  dock(tab)
  expect tab.count(css(".reckoning")) == 0
  tab.click("Give up and see the wiring")
  expect tab.texts(css(".reckoning dt")) == ["You spent 0 units", "A cheapest survey: 15"]
  expect tab.texts(css(".reckoning dd")) == ["No tests", "BC CG DG", "EF AH EH"]
}

test "a seventh test costs a Trainer's third star, and there's no reckoning of its fuel" {
  set_time_limit(120s)
  tab = player.trainer_after("AB AC AD EF EG EH BC")
  label_all(tab, player.answer, 8)
  dock(tab)
  expect player.stars(tab) == 2 and tab.count(css(".reckoning")) == 0
  expect tab.texts(css(".stars li:not(.earned)")) == ["…in six tests or fewer, with no hints"]
}
