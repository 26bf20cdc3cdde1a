// The capsule, drawn in its own frame: in squares of the grid, with y toward the nose.
import browser
import ../rules/nozzle { Nozzle }
import ./draw { Pen }

pub fn trace_hull(pen: Pen) {
  draw.path(pen, [(-1.15, 3.0), (1.15, 3.0), (2.0, 1.0), (2.0, -3.0), (-2.0, -3.0), (-2.0, 1.0)])
  pen.close_path()
}

pub fn trace_probe(pen: Pen) {
  draw.path(pen, [(-0.55, 3.0), (-0.55, 3.45), (-0.3, 3.8), (0.3, 3.8), (0.55, 3.45), (0.55, 3.0)])
}

// Moves the pen's frame to a nozzle, with its jet along x.
pub fn move_to_nozzle(pen: Pen, nozzle: Nozzle) {
  (x, y) = nozzle.position()
  (jet_x, jet_y) = nozzle.jet()
  pen.translate(x, y)
  pen.rotate(F64(jet_y).atan2(F64(jet_x)))
}

pub fn trace_bell(pen: Pen, nozzle: Nozzle) {
  pen.save()
  move_to_nozzle(pen, nozzle)
  draw.path(pen, [(0.0, 0.06), (0.2, 0.06), (0.6, 0.22), (0.6, -0.22), (0.2, -0.06), (0.0, -0.06)])
  pen.close_path()
  pen.restore()
}
