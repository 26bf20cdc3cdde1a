import test_tabs { BrowserTab, css, open_tab }
import ./player { Spot, labels_on, loose_labels, stick }
import ./rules/shipyard { Serial }

with test_tabs

test "a label and a nozzle can be chosen in either order" {
  tab = player.sit_down()
  stick(tab, "C", 2)
  tab.click("Nozzle 7")
  expect tab.is_visible("Now choose a label for nozzle 7.")
  tab.click("Label DEAD")
  expect labels_on(tab, 2) == ["C"] and labels_on(tab, 7) == ["DEAD"]
  expect loose_labels(tab) == "A B D E F G H"
}

test "two letters on the diagram trade places, and the dead tag joins one" {
  tab = player.sit_down()
  stick(tab, "A", 1)
  stick(tab, "B", 8)
  for label in ["A", "B", "DEAD", "A"] { tab.click("Label {label}") }
  expect labels_on(tab, 1) == ["B"] and labels_on(tab, 8) == ["A", "DEAD"]
}

test "a label can be peeled off" {
  tab = player.sit_down()
  stick(tab, "E", 3)
  tab.click("Label E")
  tab.click("Or peel it off")
  expect loose_labels(tab) == "A B C D E F G H DEAD"
}

test "a label that's pressed twice is put down again" {
  tab = player.sit_down()
  tab.click("Label E")
  stick(tab, "E", 3)
  expect labels_on(tab, 3).is_empty()
}

test "a label is dragged to a nozzle, on to another, and off the diagram" {
  tab = player.sit_down()
  tab.drag("Label G", "Nozzle 4")
  expect labels_on(tab, 4) == ["G"]
  tab.drag("Label G", "Nozzle 5")
  expect labels_on(tab, 4).is_empty() and labels_on(tab, 5) == ["G"]
  tab.drag("Label G", css("#blueprint"))
  expect loose_labels(tab) == "A B C D E F G H DEAD"
  expect tab.count(css(".tape[aria-pressed=true]")) == 0
}

test "the dead tag stays on its nozzle when a press on its lower half slips" {
  tab = player.sit_down()
  stick(tab, "DEAD", 2)
  box = tab.bounding_box("Label DEAD")
  tab.point_at("Label DEAD", box.width / 2.0, box.height * 0.7)
  tab.pointer_down()
  tab.point_at("Label DEAD", box.width / 2.0 + 8.0, box.height * 0.7)
  tab.pointer_up()
  expect labels_on(tab, 2) == ["DEAD"]
}

test "every label on the diagram lies within the callout that takes its nozzle's drops" {
  set_time_limit(120s)
  tab = player.sit_down()
  player.label_all(tab, player.answer, 3)
  for width in [320, 740, 1079, 1080, 1920] {
    tab.resize(width, 1000)
    for nozzle in 1..=8 {
      callout = tab.bounding_box(css("#callout-{nozzle}"))
      tapes = tab.bounding_boxes(css("#callout-{nozzle} .tape"))
      expect tapes.size == if nozzle == 3 { 2 } else { 1 }
      for tape in tapes {
        expect tape.x >= callout.x and tape.x + tape.width <= callout.x + callout.width
        expect tape.y >= callout.y and tape.y + tape.height <= callout.y + callout.height
      }
    }
  }
}

test "a drag that's interrupted leaves the label where it was" {
  tab = player.sit_down()
  stick(tab, "G", 4)
  tab.finger_down("Label G", 10.0, 10.0)
  tab.finger_move("Nozzle 5", 30.0, 30.0)
  expect tab.count(css(".dragged")) == 1
  tab.cancel_touch()
  expect tab.count(css(".dragged")) == 0 and labels_on(tab, 4) == ["G"]
}

test "guessing the rest finishes the diagram, and moves nothing that was placed" {
  tab = player.sit_down()
  stick(tab, "G", 4)
  stick(tab, "B", 1)
  tab.click("Or guess the rest")
  expect tab.is_enabled("Dock by this diagram")
  expect labels_on(tab, 4).has("G") and labels_on(tab, 1).has("B")
}

test "the dead tag covers neither its nozzle's figures nor its letter" {
  set_time_limit(120s)
  tab = player.sit_down()
  for label in ["A", "DEAD"] { stick(tab, label, 6) }
  for width in [320, 740, 1280] {
    tab.resize(width, 1000)
    (tag, letter) = (tab.bounding_box("Label DEAD"), tab.bounding_box("Label A"))
    expect tag.y + tag.height <= tab.bounding_box(css("#callout-6 .figures")).y
    expect tag.x >= letter.x + letter.width
  }
}

type Hand = mouse | finger

fn press_at(tab: BrowserTab, hand: Hand, spot: Spot) {
  (x, y) = spot.in_pixels(tab)
  if hand == :mouse {
    tab.point_at(css("#blueprint"), x, y)
    tab.pointer_down()
    tab.pointer_up()
  } else {
    tab.finger_down(css("#blueprint"), x, y)
    tab.finger_up()
  }
}

fn drag_to(tab: BrowserTab, hand: Hand, label: Str, spot: Spot) {
  (x, y) = spot.in_pixels(tab)
  if hand == :mouse {
    tab.hover("Label {label}")
    tab.pointer_down()
    tab.point_at(css("#blueprint"), x, y)
    tab.pointer_up()
  } else {
    tab.finger_down("Label {label}", 10.0, 10.0)
    tab.finger_move(css("#blueprint"), x, y)
    tab.finger_up()
  }
}

// Nothing has to be scrolled to on this phone.
fn on_tall_phone(slug: Str) -> BrowserTab { player.open_on_phone("/?capsule={slug}", 320, 2200) }

test "a nozzle's circled number and its bell take a label, and the capsule's center doesn't" {
  set_time_limit(120s)
  tab = player.sit_down()
  stick(tab, "A", 1)
  drag_to(tab, :mouse, "A", Spot { right: 1.0, ahead: 4.0 })
  expect labels_on(tab, 5) == ["A"]
  tab.click("Label B")
  press_at(tab, :mouse, Spot { right: 2.4, ahead: -3.0 })
  expect labels_on(tab, 7) == ["B"]
  press_at(tab, :mouse, Spot { right: -2.0, ahead: 3.0 })
  tab.click("Label DEAD")
  expect labels_on(tab, 2) == ["DEAD"]
  drag_to(tab, :mouse, "A", Spot { right: 0.0, ahead: 0.0 })
  expect loose_labels(tab) == "A C D E F G H"
}

test "on a phone, a circled number takes a label where three nozzles share a corner" {
  tab = on_tall_phone("derelict-777")
  tab.tap("Label C")
  press_at(tab, :finger, Spot { right: 1.7, ahead: 3.7 })
  expect labels_on(tab, 6) == ["C"]
}

test "a drawn nozzle that's pressed takes a typed letter, and a press on open paper does nothing" {
  tab = player.sit_down()
  press_at(tab, :mouse, Spot { right: -2.0, ahead: 3.0 })
  press_at(tab, :mouse, Spot { right: 0.0, ahead: 0.0 })
  expect tab.is_visible("Now choose a label for nozzle 2.")
  tab.press("h")
  expect labels_on(tab, 2) == ["H"]
}

type Gesture = drop | label_first | nozzle_first

test "every drawn nozzle acts as its box does, whichever part, hand and gesture is used" {
  set_time_limit(10m)
  hand = each(Hand.mouse, Hand.finger)
  (gesture, slug) = each(
    (Gesture.drop, "lifeboat-1813"),
    (Gesture.label_first, "derelict-777"),
    (Gesture.nozzle_first, "prototype-333"),
  )
  tab = if hand == :finger { on_tall_phone(slug) } else { open_tab("/?capsule={slug}") }
  serial = Serial.from_slug(slug) else panic("that isn't a capsule")
  for id, nozzle in shipyard.build(serial).hull.nozzles {
    ((x, y), (jet_x, jet_y)) = (nozzle.position(), nozzle.jet())

    // The number is a square out along the jet, and the bell reaches over half of the way.
    for (label, out) in [("A", 1.0), ("DEAD", 0.4)] {
      stretch = out / F64(jet_x).hypot(F64(jet_y))
      spot = Spot { right: F64(x) + F64(jet_x) * stretch, ahead: F64(y) + F64(jet_y) * stretch }
      if gesture == :drop {
        drag_to(tab, hand, label, spot)
      } else {
        if gesture == :nozzle_first { press_at(tab, hand, spot) }
        if hand == :mouse { tab.click("Label {label}") } else { tab.tap("Label {label}") }
        if gesture == :label_first { press_at(tab, hand, spot) }
      }

      expect labels_on(tab, id + 1).has(label)
    }
  }
}
