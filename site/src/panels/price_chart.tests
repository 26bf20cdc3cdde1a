import test_tabs { BrowserTab, css, open_tab }
import ../player { board_lifeboat, switches_up }

with test_tabs

fn prices(tab: BrowserTab) -> Text { tab.texts(css(".pairs button")).join(" ") }

test "the chart shows every pair's price from the start, and only in a Lifeboat" {
  set_time_limit(120s)
  tab = board_lifeboat()
  expect prices(tab)
    == "AB 5 AC 5 BC 4 AD BD CD AE 4 BE CE 3 DE 4 AF 3 BF 5 CF 5 DF EF 2 "
      + "AG 3 BG 4 CG 2 DG 4 EG 5 FG 4 AH 1 BH CH 5 DH 4 EH 2 FH 4 GH 2"
  for model in ["trainer", "freighter", "prototype", "derelict"] {
    tab.visit("/?capsule={model}-1")
    expect tab.count(css(".chart")) == 0
  }
}

test "locked, fired and dear pairs each have their own sign, and say so in words" {
  set_time_limit(120s)
  tab = board_lifeboat()
  player.fire_survey(tab)
  for (mark, names) in [
    ("locked", "AD BD CD BE DF BH"), ("fired", "BC EF CG DG AH EH"), ("dear", "AB AC BF CF EG CH"),
  ] {
    expect tab.texts(css(".pairs .{mark} small")).join(" ") == names
  }

  // The chart's first, third and fourth pairs are dear, fired and locked.
  signs = [0, 2, 3].map(at => tab.attribute(css("#pair-{at} path"), "d"))
  expect Set.of(signs).size == 3 and tab.count(css(".pairs svg")) == 18
  expect tab.is_visible("A + D: locked") and tab.is_visible("A + H: 1 unit, fired")
  expect tab.is_visible("A + B: 5 units, too dear") and tab.is_visible("A + E: 4 units, open")
}

test "pressing a pair flips just its switches, and never fires" {
  set_time_limit(120s)
  tab = board_lifeboat()
  player.flip(tab, "AC")
  tab.click("A + H: 1 unit, open")
  expect switches_up(tab) == "AH" and tab.is_enabled("Fire A + H (1 unit)")
  tab.click("A + H: 1 unit, open")
  expect switches_up(tab) == ""
  tab.click("A + D: locked")
  expect switches_up(tab) == "AD" and tab.is_disabled("A + D is locked")
  expect tab.is_visible("Fuel: 19 units") and tab.is_visible("No tests yet.")
}

test "the chart is one stop for Tab, and the arrow keys stay inside its triangle" {
  set_time_limit(120s)
  tab = board_lifeboat()
  tab.focus("New capsule")
  for (key, name) in [
    ("tab", "AB"), ("right", "AB"), ("down", "AC"), ("down", "AD"), ("end", "CD"), ("left", "BD"),
    ("right", "CD"), ("up", "BC"),
  ] {
    tab.press(key)
    expect tab.texts(css(".pairs :focus small")) == [name]
  }

  tab.press("enter")
  expect switches_up(tab) == "BC" and tab.is_visible("Fuel: 19 units")
  tab.press("t")
  expect tab.is_focused("B + C: 4 units, fired") and tab.is_visible("Fuel: 15 units")
  tab.press("tab")
  expect tab.is_focused("Switch A")
}

test "on a phone, each pair is big enough to tap, and none is under the camera" {
  tab = player.open_on_phone("/?capsule=lifeboat-1", 320, 560)
  expect not tab.overflows_horizontally(css("html"))
  camera = tab.bounding_box(css("#camera"))
  for box in tab.bounding_boxes(css(".pairs button")) {
    expect box.width >= 36.0 and box.height == 36.0
    expect box.x + box.width <= camera.x or box.y >= camera.y + camera.height
  }

  tab.tap("G + H: 2 units, open")
  expect switches_up(tab) == "GH"
}

test "at 1280 by 800, the chart, switches, Fire, Dock and six readings are in view together" {
  set_time_limit(120s)
  tab = board_lifeboat()
  tab.resize(1280, 800)
  player.fire_survey(tab)
  boxes = tab.bounding_boxes(css("h1, .pairs button, .toggle, button.big, .log tbody tr"))
  expect boxes.size == 1 + 28 + 8 + 2 + 6
  for box in boxes {
    expect box.y >= 0.0 and box.y + box.height <= 800.0 and box.x + box.width <= 1280.0
  }
}

test "two browsers get the same Lifeboat, and its cheapest survey solves it across a reload" {
  set_time_limit(120s)
  (number, par, survey) = each((1, 15, "BC CG DG EF AH EH"), (9999, 8, "BE DE EF AC AG AH"))
  tab = open_tab("/?capsule=lifeboat-{number}")
  friend = open_tab("/?capsule=lifeboat-{number}", browser: "friend")
  expect prices(tab) == prices(friend)
  for fresh in [tab, friend] {
    expect fresh.count(css(".pairs .locked")) == 6
    expect player.fuel(fresh) == ["Fuel: {par + 4} units", "Spent: 0 · Par: {par}"]
  }

  for at, name in survey.words().list() {
    tab.click(css(".pairs small", text: name))
    tab.press("t")
    if at == 2 { tab.reload() }
  }

  expect tab.texts(css(".suspects")) == ["1 wiring fits the readings"]
  expect player.fuel(tab) == ["Fuel: 4 units", "Spent: {par} · Par: {par}"]
}
