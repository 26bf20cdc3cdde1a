// The docking attempt, at one tick of the flight.
import browser
import ../rules/autopilot { Burn }
import ../rules/flight { Flight, ticks_a_second }
import ../rules/motion { Body, Vector }
import ../rules/station
import ./craft
import ./draw { Pen }
import ./outpost
import ./sky

pub const width = 880.0
pub const height = 660.0

// The room that the camera leaves round its subjects, in squares.
const margin = 17.0

const believed_color = "#8cf0a0"

// A dark edge sets the green lines off from the Earth.
const edge_color = "#02030a"

pub data Approach { real: Flight, believed: Flight, tick: Int }

pub fn Approach.paint(self, pen: Pen) {
  (body, ghost) = (@real.body_at(@tick), @believed.body_at(@tick))
  sky.paint(pen, width, height, F64(@tick) / F64(ticks_a_second))
  zoom = aim_camera(pen, [body.position, ghost.position, station.port])

  // The green lines keep their thickness, however far the camera pulls back.
  pen.set_line_dash([0.5, 0.6])
  paint_track(pen, @believed.path, edge_color, 4.5 / zoom)
  paint_track(pen, @believed.path, "{believed_color}cc", 2.0 / zoom)
  pen.set_line_dash(List<F64>())
  paint_track(pen, @real.path[..min(@tick, @real.end())], "#ffc15ebb", 0.14)
  outpost.paint(pen, @beacon())
  craft.paint_outline(pen, ghost, edge_color, 7.0 / zoom)
  craft.paint_outline(pen, ghost, believed_color, 3.0 / zoom)
  if @real.burning_at(@tick) is some(burn) { @paint_jets(pen, burn) }
  craft.paint(pen, body, @real.capsule.hull)
  if @real.outcome is :crashed(tick, point) and @tick >= tick {
    paint_sparks(pen, point, F64(@tick - tick) / F64(ticks_a_second))
  }
}

fn Approach.beacon(self) -> Str {
  match @real.outcome {
    :docked if @tick >= @real.end() => "#3dff7a"
    :crashed(tick, _) if @tick >= tick => "#ff3b2e"
    else => "#ffb347"
  }
}

// Zooms and pans so that all the subjects are in the picture, and returns the zoom.
fn aim_camera(pen: Pen, subjects: [Vector]) -> F64 {
  var low = subjects[0], high = subjects[0]
  for subject in subjects {
    low = Vector { x: min(low.x, subject.x), y: min(low.y, subject.y) }
    high = Vector { x: max(high.x, subject.x), y: max(high.y, subject.y) }
  }

  (span, center) = (high - low, (high + low) / 2.0)
  zoom = min(width / (span.x + 2.0 * margin), height / (span.y + 1.5 * margin))
  pen.transform(zoom, 0, 0, -zoom, width / 2.0, height / 2.0)
  pen.translate(-center.x, -center.y)
  zoom
}

fn paint_track(pen: Pen, path: [Body], color: Str, thickness: F64) {
  draw.line(pen, path.map(body => (body.position.x, body.position.y)), color, thickness)
}

// The jets come from the nozzles that the switches really go to.
fn Approach.paint_jets(self, pen: Pen, burn: Burn) {
  capsule = @real.capsule
  for share in burn.mix.shares() {
    nozzle = capsule.wiring.nozzle_of(share.switch)
    if share.amount == 0 or nozzle == capsule.wiring.dead { continue }
    thrust = F64(share.amount) * flight.throttle(burn)
    flicker = 1.0 + 0.08 * (F64(@tick) * 1.3 + F64(nozzle)).sin()
    pen.save()
    craft.move_to_body(pen, @real.body_at(@tick))
    craft.move_to_nozzle(pen, capsule.hull.nozzles[nozzle])
    paint_jet(pen, (2.5 + 2.6 * thrust.sqrt()) * flicker)
    pen.restore()
  }
}

fn paint_jet(pen: Pen, length: F64) {
  draw.glow(pen, 0.8, 0.0, 1.1, "#9fd8ff")
  for spread in [0.2, 0.08] {
    draw.path(pen, [(0.6, 0.2), (length, length * spread), (length, -length * spread), (0.6, -0.2)])
    draw.shade(pen, (0.6, 0.0), (length, 0.0), ["#ffffff", "#7cc4ff66", "#5f8bff00"])
    pen.fill()
  }
}

fn paint_sparks(pen: Pen, point: Vector, seconds: F64) {
  if seconds < 0.5 {
    draw.glow(pen, point.x, point.y, 16.0 * (0.5 - seconds), "#ffe2a1")
  }

  // Turning by the golden angle scatters the sparks evenly.
  for spark in 0..40 {
    velocity = Vector { y: 1.0 + F64(spark % 7) }.turned_clockwise(F64(spark) * 2.4)
    place = point + velocity * seconds.sqrt()
    draw.disc(pen, place.x, place.y, 0.14, "rgb(255 193 94 / {1.0 - seconds / 3.5})")
  }
}
