// The diagram's drawing. Its callouts are buttons, which the page lays over it.
import browser
import math { pi }
import ../rules/hull { Hull, NozzleId, all_nozzles, nozzle_count }
import ../rules/motion { Vector }
import ../rules/nozzle { Nozzle }
import ./craft
import ./draw { Pen }
import ./leader { Peg }

pub const width = 520.0
pub const height = 470.0

const square = 42.0
const center = Vector { x: width / 2.0, y: height / 2.0 }

// How far the callouts reach in from each edge, and the least distance between their centers.
const callout_reach = 108.0
const callout_spacing = 100.0

// A number's circle, how far from its center other lines pass, and the gap between two that do.
const badge_radius = 11.0
const clearance = 17.0
const lane = 4.0

// How far from its number a nozzle takes a press or a drop. That's just past the foot of its bell.
const nozzle_reach = 1.1 * square

const paper = "#10386b"
const ink = "#d7e9ff"
const faint_ink = "#d7e9ff55"
const chosen_ink = "#ffc15e"
const dead_ink = "#ff6b5e"

pub data Blueprint { hull: Hull, chosen: NozzleId? = none, dead: NozzleId? = none }

pub fn Blueprint.paint(self, pen: Pen) {
  paint_grid(pen)
  @paint_capsule(pen)
  paint_center_of_mass(pen)
  for id, line in sides(@hull).flat_map(leaders) { @paint_leader(pen, id, line) }
}

// Where the center of each nozzle's callout goes, down the page.
pub fn callout_heights(hull: Hull) -> List<F64> { sides(hull).flat_map(heights) }

fn sides(hull: Hull) -> List<List<Nozzle>> {
  [hull.nozzles[..nozzle_count / 2], hull.nozzles[nozzle_count / 2..]]
}

fn heights(side: [Nozzle]) -> List<F64> { spread(side.map(nozzle => badge(nozzle).y)) }

// Moves crowded callouts apart, by averaging a push downward with a push upward.
fn spread(wanted: [F64]) -> List<F64> {
  var lowered: List<F64> = wanted, raised: List<F64> = wanted
  for at in 1..wanted.size {
    lowered[at] = max(lowered[at], lowered[at - 1] + callout_spacing)
  }

  for at in reverse 1..wanted.size {
    raised[at - 1] = min(raised[at - 1], raised[at] - callout_spacing)
  }

  List.filled_by(wanted.size, at => {
    top = callout_spacing * (F64(at) + 0.5)
    bottom = height - callout_spacing * (F64(wanted.size - at) - 0.5)
    ((lowered[at] + raised[at]) / 2.0).clamp(top, bottom)
  })
}

// A nozzle's number sits just beyond its mouth.
fn badge(nozzle: Nozzle) -> Vector {
  (x, y) = nozzle.position()
  (jet_x, jet_y) = nozzle.jet()
  jet = Vector { x: F64(jet_x), y: F64(-jet_y) }
  center + (Vector { x: F64(x), y: F64(-y) } + jet / jet.length()) * square
}

// The nozzle whose number is nearest to a point of the drawing, if that's within reach.
pub fn nozzle_near(hull: Hull, point: Vector) -> NozzleId? {
  distances = hull.nozzles.map(nozzle => (badge(nozzle) - point).length())
  all_nozzles.filter(id => distances[id] <= nozzle_reach).min_by(id => distances[id])
}

// The line from each of one side's callouts to its nozzle's number. It passes below the numbers
// that come before its own and above those that come after, so no two lines cross.
fn leaders(side: [Nozzle]) -> List<List<Vector>> {
  var lines = List<List<Vector>>()
  for row, y in heights(side) {
    inward = if side[row].side == :left { 1.0 } else { -1.0 }
    from = Vector { x: center.x - inward * (center.x - callout_reach), y }
    to = badge(side[row])
    var pegs = List<Peg>()
    for other, nozzle in side {
      gap = clearance + lane * F64((other - row).abs() - 1)
      if other != row {
        pegs.push(Peg {
          center: badge(nozzle),
          offset: inward * if other < row { gap } else { -gap },
        })
      }
    }

    if leader.bends(from, to, pegs).is_empty() {
      lines.push([from, to])
    } else {
      // A bent line may run beside the callouts, so it first steps away from them. A lower one
      // steps less far, to leave room for those that come down past it.
      elbow = from + Vector { x: inward * (9.0 - 2.0 * F64(row)) }
      lines.push([from, elbow] + leader.bends(elbow, to, pegs) + [to])
    }
  }

  lines
}

fn Blueprint.ink_for(self, nozzle: NozzleId) -> Str {
  if @chosen == nozzle { chosen_ink } else if @dead == nozzle { dead_ink } else { ink }
}

fn paint_grid(pen: Pen) {
  pen.fill_style = paper
  pen.fill_rect(0, 0, width, height)
  for step in -6..=6 {
    color = if step == 0 { "#ffffff44" } else { "#ffffff1c" }
    (x, y) = (center.x + F64(step) * square, center.y + F64(step) * square)
    draw.line(pen, [(x, 0.0), (x, height)], color, 1.0)
    draw.line(pen, [(0.0, y), (width, y)], color, 1.0)
  }
}

fn Blueprint.paint_capsule(self, pen: Pen) {
  pen.save()
  pen.transform(square, 0, 0, -square, center.x, center.y)
  craft.trace_hull(pen)
  draw.fill(pen, "#ffffff14")
  draw.stroke(pen, ink, 0.045)
  craft.trace_probe(pen)
  draw.stroke(pen, ink, 0.045)
  for y in [0.8, 0.6, -2.6] { draw.line(pen, [(-2.0, y), (2.0, y)], faint_ink, 0.03) }
  for x in [-0.6, 0.6] {
    draw.disc(pen, x, 1.8, 0.3, "#ffffff14")
    draw.stroke(pen, faint_ink, 0.04)
  }

  for id, nozzle in @hull.nozzles {
    craft.trace_bell(pen, nozzle)
    draw.fill(pen, @ink_for(id))
  }

  pen.restore()
}

// Engineers mark the center of mass with a quartered circle.
fn paint_center_of_mass(pen: Pen) {
  draw.disc(pen, center.x, center.y, 9.0, paper)
  draw.stroke(pen, ink, 1.5)
  for from in [0.0, pi] {
    draw.path(pen, [(center.x, center.y)])
    pen.arc(center.x, center.y, 9, from, from + pi / 2.0)
    draw.fill(pen, ink)
  }
}

fn Blueprint.paint_leader(self, pen: Pen, id: NozzleId, line: [Vector]) {
  number = badge(@hull.nozzles[id])
  draw.line(pen, line.map(point => (point.x, point.y)), @ink_for(id), 1.0)
  draw.disc(pen, number.x, number.y, badge_radius, paper)
  draw.stroke(pen, @ink_for(id), 1.5)
  draw.write(pen, "{id + 1}", number.x, number.y + 1.0, 14, @ink_for(id))
}
