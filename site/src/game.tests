import test_tabs { css, open_blank_tab }
import ./player

with test_tabs

test "a reload keeps the log, the fuel and the diagram" {
  tab = player.sit_down()
  player.fire(tab, "CD")
  player.stick(tab, "H", 3)
  tab.reload()
  expect player.log_rows(tab) == ["C + D −1 +1 +4 –"]
  expect tab.is_visible("Fuel: 14 units") and player.labels_on(tab, 3) == ["H"]
}

test "two tabs draw on one tank, and don't both pay for a pair" {
  set_time_limit(120s)
  (one, other) = (player.sit_down(), player.sit_down())
  other.click("Switch A")
  other.click("Switch B")
  player.fire(one, "AB")
  other.click("Replay A + B (free)")
  player.fire(other, "AC")
  expect one.is_visible("Fuel: 12 units") and other.is_visible("Fuel: 12 units")
}

test "a saved mission that breaks a rule is set aside" {
  tab = player.sit_down()
  player.fire(tab, "CD")
  text = player.saved_text(tab)
  forgeries = [
    (`"fuel":14`, `"fuel":12`),
    ("[4,5,3,", "[4,4,3,"),
    ("nose_ahead", "nose_out"),
    ("working", "docked"),
    (`"number":11`, `"number":12`),
    (`"spin":4`, `"spin":2`),
  ]
  for (honest, forged) in forgeries {
    expect text.contains(honest)
    tab.store(:local, "mission", text.replace(honest, forged))
    tab.reload()
    expect tab.is_visible("Fuel: 16 units")
  }
}

test "an open tab sets a forged save aside, and plays on with the mission that it had" {
  tab = player.sit_down()
  player.fire(tab, "CD")
  text = player.saved_text(tab)
  (honest, forged) = each(("working", "docked"), (`"number":11`, `"number":12`))
  tab.store(:local, "mission", text.replace(honest, forged))
  player.stick(tab, "H", 3)
  player.fire(tab, "AB")
  expect player.labels_on(tab, 3) == ["H"]
  expect player.log_rows(tab) == ["C + D −1 +1 +4 –", "A + B −1 −1 −2 –"]
  expect tab.stored(:local, "mission.unread") == text.replace(honest, forged)
  tab.click("Share")
  expect (tab.copied() else "").ends_with("/?capsule=trainer-11")
}

test "a saved best of 99 stars isn't shown" {
  tab = player.sit_down()
  tab.store(:local, "records", `{"stars":{"trainer":99}}`)
  tab.reload()
  tab.click("New capsule")
  expect player.best_stars(tab, "trainer") == "Best: 0 of 3 stars"
}

test "the player is told when their mission can't be read" {
  tab = player.sit_down()
  player.fire(tab, "CD")
  tab.store(:local, "mission", "[")
  tab.reload()
  expect tab.is_visible("Your saved mission couldn’t be read.")
}

test "whichever save is set aside, an open tab and a new one both say so, and not before" {
  (key, what) = each(("mission", "mission"), ("records", "stars"))
  notice = "Your saved {what} couldn’t be read."
  tab = player.sit_down()
  tab.click("Or guess the rest")
  player.dock(tab)
  tab.reload()
  expect not tab.is_visible(notice)
  text = player.saved_text(tab, key: key)
  tab.store(:local, key, text.first_bytes(text.size / 2))
  expect tab.is_visible(notice) and player.sit_down().is_visible(notice)
}

test "a reload keeps how the flight ended" {
  (dead, verdict) = each((8, "Hard dock!"), (1, "Adrift"))
  tab = player.sit_down()
  player.label_all(tab, player.answer, dead)
  player.dock(tab)
  tab.reload()
  tab.click("Skip to the end")
  expect tab.is_visible(verdict)
}

test "a mission that's cut short or deleted doesn't give a flown capsule's stars back" {
  set_time_limit(5m)
  is_cut = each(true, false)
  tab = player.sit_down()
  player.label_all(tab, player.answer, 1)
  player.dock(tab)
  tab.click("Give up and see the wiring")
  text = player.saved_text(tab)
  tab.store(:local, "mission", if is_cut { text.first_bytes(200) } else { none }, is_heard: false)
  tab.reload()
  expect tab.is_visible("Your saved mission couldn’t be read.") == is_cut
  expect tab.texts(css(".serial")) == ["Trainer 11 Played before: 1 star at most"]
  player.label_all(tab, player.answer, 8)
  player.dock(tab)
  expect player.stars(tab) == 1
  tab.click("Next capsule")
  expect player.best_stars(tab, "trainer") == "Best: 1 of 3 stars"
}

// When a tab learns what's in the storage.
type News = on_loading | from_another_tab | slept_through

test "however a mission begins, it has the limit that the saved records give its capsule" {
  set_time_limit(10m)
  (news, slug) = each(
    (News.on_loading, "trainer-11"),
    (News.on_loading, "trainer-3"),
    (News.from_another_tab, "trainer-11"),
    (News.slept_through, "trainer-11"),
  )
  (list, limit) = each(("tested", 2), ("flown", 1))
  lost = each<Text?>(none, "[")
  played = `[{"model":"trainer","number":11},{"model":"trainer","number":3}]`
  listed = `{"` + list + `":` + played + "}"
  tab = open_blank_tab()
  if news != :on_loading { tab.visit("/") }
  tab.store(:local, "mission", lost, is_heard: news == :from_another_tab)
  tab.store(:local, "records", listed, is_heard: news == :from_another_tab)
  if news == :on_loading { tab.visit("/?capsule={slug}") }
  player.stick(tab, "A", 1)
  begun = Mission.from_saved(player.saved_text(tab)) else panic("nothing was saved")
  expect begun.serial.slug() == slug and begun.star_limit == limit
  expect tab.has_text(css(".serial"), "Played before: {limit} star")
}
