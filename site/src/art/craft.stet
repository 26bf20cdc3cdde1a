// The capsule, drawn in its own frame: in squares of the grid, with y toward the nose.
import browser
import ../rules/hull { Hull }
import ../rules/motion { Body }
import ../rules/nozzle { Nozzle }
import ./draw { Pen }

pub fn trace_hull(pen: Pen) {
  draw.path(pen, [(-1.15, 3.0), (1.15, 3.0), (2.0, 1.0), (2.0, -3.0), (-2.0, -3.0), (-2.0, 1.0)])
  pen.close_path()
}

pub fn trace_probe(pen: Pen) {
  draw.path(pen, [(-0.55, 3.0), (-0.55, 3.45), (-0.3, 3.8), (0.3, 3.8), (0.55, 3.45), (0.55, 3.0)])
}

// Moves the pen's frame to a nozzle, with its jet along x.
pub fn move_to_nozzle(pen: Pen, nozzle: Nozzle) {
  (x, y) = nozzle.position()
  (jet_x, jet_y) = nozzle.jet()
  pen.translate(x, y)
  pen.rotate(F64(jet_y).atan2(F64(jet_x)))
}

pub fn trace_bell(pen: Pen, nozzle: Nozzle) {
  pen.save()
  move_to_nozzle(pen, nozzle)
  draw.path(pen, [(0.0, 0.06), (0.2, 0.06), (0.6, 0.22), (0.6, -0.22), (0.2, -0.06), (0.0, -0.06)])
  pen.close_path()
  pen.restore()
}

// Moves the pen's frame from the world's to the capsule's.
pub fn move_to_body(pen: Pen, body: Body) {
  pen.translate(body.position.x, body.position.y)
  pen.rotate(-body.heading)
}

pub fn paint_outline(pen: Pen, body: Body, color: Str, thickness: F64 = 0.09) {
  pen.save()
  move_to_body(pen, body)
  trace_hull(pen)
  draw.stroke(pen, color, thickness)
  trace_probe(pen)
  draw.stroke(pen, color, thickness)
  pen.restore()
}

pub fn paint(pen: Pen, body: Body, hull: Hull) {
  pen.save()
  move_to_body(pen, body)
  trace_probe(pen)
  draw.shade(pen, (-0.6, 0.0), (0.6, 0.0), ["#d5dce6", "#5b6578"])
  pen.fill()
  trace_hull(pen)
  draw.shade(pen, (-2.0, 0.0), (2.0, 0.0), ["#cfd7e4", "#ffffff", "#d3dae6", "#78849b"])
  pen.fill()
  paint_trim(pen)
  for nozzle in hull.nozzles {
    trace_bell(pen, nozzle)
    draw.fill(pen, "#d08a4e")
  }

  pen.restore()
}

// The heat shield, the gold foil, the radiators and the windows.
fn paint_trim(pen: Pen) {
  draw.line(pen, [(-2.0, 0.75), (2.0, 0.75)], "#2a3040", 0.3)
  draw.shade(pen, (-2.0, 0.0), (2.0, 0.0), ["#c9922f", "#ffdf8a", "#cf9a36", "#6b4715"])
  pen.fill_rect(-2, -3, 4, 0.8)
  draw.line(pen, [(-2.0, 0.3), (2.0, 0.3)], "#e0523f", 0.16)
  for x in [-1.5, -0.85, 0.0, 0.85, 1.5] {
    draw.line(pen, [(x, -0.1), (x, -1.9)], "#39445a55", 0.1)
  }

  for x in [-0.6, 0.6] {
    draw.disc(pen, x, 1.8, 0.33, "#12305c")
    draw.stroke(pen, "#6b778c", 0.09)
    draw.disc(pen, x - 0.1, 1.9, 0.09, "#a9dcff")
  }
}
