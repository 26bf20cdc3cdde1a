// The station, drawn from the same parts that the capsule can hit.
import browser
import ../rules/station { Part }
import ./draw { Pen }

pub fn paint(pen: Pen, beacon: Str) {
  for part in station.parts {
    match part.kind {
      :truss => paint_truss(pen, part)
      :solar_array => paint_solar_array(pen, part)
      :tunnel => paint_cylinder(pen, part, 0.2, ["#7f8ba0", "#c5cedb", "#39445a"])
      :habitat => paint_habitat(pen, part)
    }
  }

  x = station.port.x + 0.25
  draw.line(pen, [(x, -1.5), (x, 1.5)], "#e8b04a", 0.5)
  for y in [-1.9, 1.9] {
    draw.glow(pen, x, y, 1.4, beacon)
    draw.disc(pen, x, y, 0.22, "#ffffff")
  }
}

fn paint_cylinder(pen: Pen, part: Part, rounding: F64, colors: [Str]) {
  pen.begin_path()
  pen.round_rect(part.left, part.bottom, part.right - part.left, part.top - part.bottom, [rounding])
  draw.shade(pen, (0.0, part.top), (0.0, part.bottom), colors)
  pen.fill()
}

fn paint_habitat(pen: Pen, part: Part) {
  paint_cylinder(pen, part, 1.1, ["#c5cedb", "#f7f9fc", "#b3bdcd", "#4c586e"])
  for x in [part.left + 1.3, part.right - 1.3] {
    draw.line(pen, [(x, part.bottom), (x, part.top)], "#39445a88", 0.25)
  }

  for y in [part.top * 0.6, part.bottom * 0.6] {
    draw.line(pen, [(part.left + 1.3, y), (part.right - 1.3, y)], "#39445a44", 0.08)
  }

  for offset in [-1.9, 0.0, 1.9] {
    draw.disc(pen, (part.left + part.right) / 2.0 + offset, 0.2, 0.5, "#ffe2a1")
    draw.stroke(pen, "#4c586e", 0.16)
  }
}

fn paint_truss(pen: Pen, part: Part) {
  for x in [part.left, part.right] {
    draw.line(pen, [(x, part.bottom), (x, part.top)], "#8f9bb0", 0.16)
  }

  zigzag = List.filled_by(
    15,
    step => (if step % 2 == 0 { part.left } else { part.right }, part.bottom + F64(step)),
  )
  draw.line(pen, zigzag, "#8f9bb0", 0.1)
}

fn paint_solar_array(pen: Pen, part: Part) {
  paint_cylinder(pen, part, 0.1, ["#14295e", "#2c56b0", "#101f49"])
  draw.stroke(pen, "#c9922f", 0.14)
  for row in 1..13 {
    y = part.bottom + F64(row)
    draw.line(pen, [(part.left, y), (part.right, y)], "#9fd8ff44", 0.06)
  }

  for column in 1..4 {
    x = part.left + 2.0 * F64(column)
    draw.line(
      pen,
      [(x, part.bottom), (x, part.top)],
      "#c9922f",
      if column == 2 { 0.3 } else { 0.06 },
    )
  }
}
