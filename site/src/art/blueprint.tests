import test_tabs { BrowserTab, TestColor, css, open_tab }
import ../player { ink_at }
import ../rules/nozzle { Mount, Side }
import ../rules/shipyard { Serial }

// Every four mounts that a side could have, from nose to tail.
fn every_side(side: Side) -> List<List<Nozzle>> {
  var found: List<List<Nozzle>> = [[]]
  for mount in Mount.all {
    found += found
      .filter(some_of => some_of.size < 4)
      .map(some_of => some_of + [Nozzle { side, mount }])
  }

  found.filter(nozzles => nozzles.size == 4)
}

// Points along a line, no more than a unit apart.
fn points_on(line: [Vector]) -> List<Vector> {
  var points = List<Vector>()
  for at in 1..line.size {
    stretch = line[at] - line[at - 1]
    steps = stretch.length().ceil().to_int_clamped()
    for step in 0..=steps {
      points.push(line[at - 1] + stretch * (F64(step) / F64(steps)))
    }
  }

  points
}

test "on every hull, a line joins its own callout and number, and keeps clear of all the others" {
  set_time_limit(5m)
  (side, edge) = each((Side.left, 108.0), (Side.right, 412.0))
  layouts = every_side(side)
  expect layouts.size == 495
  for nozzles in layouts {
    (lines, rows) = (leaders(nozzles), heights(nozzles))
    points = lines.map(line => points_on(line))
    for row, line in lines {
      expect line.first() == Vector { x: edge, y: rows[row] } and line.last() == badge(nozzles[row])
      for point in points[row] {
        // It stays in the drawing, between the callouts and the center line.
        expect 30.0 < (point.x - 260.0).abs() <= 152.0 and 5.0 < point.y < 465.0
        for other in 0..4 {
          if other == row { continue }

          // A number's circle is 12 to its outside, and a callout is up to 100 high.
          expect (point - badge(nozzles[other])).length() >= 16.0
          expect (point.y - rows[other]).abs() > 50.0 or (point.x - edge).abs() >= 4.0
        }

        for above in points[..row] { expect above.all(it => (it - point).length() >= 3.0) }
      }
    }
  }
}

test "the whole of a nozzle's number and bell counts as that nozzle, and open paper as none" (
  serial: Serial,
) {
  hull = shipyard.build(serial).hull
  for id, nozzle in hull.nozzles {
    (x, y) = nozzle.position()
    foot = center + Vector { x: F64(x), y: F64(-y) } * square
    jet = badge(nozzle) - foot
    for turn in 0..12 {
      rim = Vector { x: badge_radius }.turned_clockwise(F64(turn) * pi / 6.0)
      expect nozzle_near(hull, badge(nozzle) + rim) == id
    }

    // These are the bell's foot and the corners of its throat and mouth, in squares.
    for (out, aside) in [(0.01, 0.0), (0.2, 0.06), (0.2, -0.06), (0.6, 0.22), (0.6, -0.22)] {
      expect nozzle_near(hull, foot + jet * out + jet.turned_clockwise(pi / 2.0) * aside) == id
    }
  }

  for (x, y) in [(260.0, 235.0), (260.0, 170.0), (260.0, 330.0), (20.0, 235.0), (500.0, 460.0)] {
    expect nozzle_near(hull, Vector { x, y }) is none
  }
}

test "a line that has nothing in its way is straight" {
  expect sides(Hull.symmetric()).flat_map(leaders).all(line => line.size == 2)
}

// A line is thinner than a pixel, so this looks a little way round the point.
fn is_inked(tab: BrowserTab, point: Vector) -> Bool {
  [(0.0, 0.0), (-0.7, -0.7), (0.7, 0.7)].any(
    ((x, y)) => player.color_at(tab, "#blueprint", (point.x + x) / width, (point.y + y) / height).r
      > 75
  )
}

test "Lifeboat 1813's lines go round the numbers 2 and 3, on a desktop and a phone" with test_tabs {
  set_time_limit(5m)
  (across, down) = each((1280, 800), (360, 640))
  tab = open_tab("/?capsule=lifeboat-1813")
  tab.resize(across, down, pixel_ratio: if across == 360 { 2.0 } else { 1.0 })
  left = shipyard.build(Serial { model: :lifeboat, number: 1813 }).hull.nozzles[..4]
  for line in leaders(left) {
    for at in 1..line.size { expect is_inked(tab, (line[at - 1] + line[at]) / 2.0) }
  }

  // Straight lines went through these, on each side of the two numbers.
  for (x, y) in [(122.0, 337.0), (156.0, 378.6), (161.0, 412.0), (191.0, 407.0)] {
    expect not is_inked(tab, Vector { x, y })
  }
}

test "the dead tag doesn't widen its callout over the lines that pass it" with test_tabs {
  set_time_limit(120s)
  tab = open_tab("/?capsule=prototype-333")
  tab.resize(each(320, 1280), 800)
  for nozzle in [3, 7] {
    plain = tab.bounding_box(css("#callout-{nozzle}"))
    player.stick(tab, "DEAD", nozzle)
    tagged = tab.bounding_box(css("#callout-{nozzle}"))
    grown = if nozzle == 3 {
      tagged.x + tagged.width - plain.x - plain.width
    } else {
      plain.x - tagged.x
    }

    expect grown.abs() < 0.1 and not tab.overflows_horizontally(css("html"))
  }
}

test "a nozzle is drawn where its description puts it, and in red once it's tagged" with test_tabs {
  tab = open_tab("/?capsule=derelict-42")
  second = shipyard.build(Serial { model: :derelict, number: 42 }).hull.nozzles[1]
  expect second.in_words()
    == "On the shoulder, 2 left and 1 ahead of center, pointing left and ahead"
  expect ink_at(tab, -2.35, 1.35) == TestColor { r: 215, g: 233, b: 255, a: 255 }
  expect ink_at(tab, 2.35, 1.35).r < 60 and ink_at(tab, -2.35, 0.65).r < 60
  player.stick(tab, "DEAD", 2)
  expect ink_at(tab, -2.35, 1.35) == TestColor { r: 255, g: 107, b: 94, a: 255 }
}
