// The three dials.
import browser
import math { pi }
import ../rules/effect { Effect, Instrument }
import ../rules/motion { Vector }
import ./draw { Pen, Point }

pub const width = 360.0
pub const height = 116.0

const radius = 55.0

// The numbers lie beyond the needle's reach, so it never hides one.
const needle_length = 31.0
const numbers_at = 42.0

// Angles are clockwise from straight up. Each needle swings the way that the capsule goes.
data Dial { color: Str, rest: F64, swing: F64, numbered_every: Int = 1 }

table dial_for(instrument: Instrument) -> Dial {
  :sideways => Dial { color: "#5fd4ff", rest: 0.0, swing: pi / 4.0 }
  :forward  => Dial { color: "#b6f06e", rest: -pi / 2.0, swing: pi / 4.0 }
  :spin     => Dial { color: "#ff9ecb", rest: 0.0, swing: pi / 8.0, numbered_every: 2 }
}

// `seconds` is the time since the burn began.
pub data Gauges { shown: Effect, seconds: F64 }

pub fn Gauges.paint(self, pen: Pen) {
  // A needle overshoots a little, and settles.
  settled = 1.0 - (-5.0 * @seconds).exp() * (9.0 * @seconds).cos()
  for at, instrument in Instrument.all {
    pen.save()
    pen.translate(width / 3.0 * (F64(at) + 0.5), height / 2.0)
    paint_face(pen)
    paint_scale(pen, dial_for(instrument), instrument.reach)
    paint_needle(pen, dial_for(instrument), F64(@shown.on(instrument)) * settled)
    pen.restore()
  }
}

fn Dial.point(self, amount: F64, distance: F64) -> Point {
  tip = Vector { y: distance }.turned_clockwise(@rest + @swing * amount)
  (tip.x, -tip.y)
}

fn paint_face(pen: Pen) {
  draw.circle(pen, 0.0, 0.0, radius)
  draw.shade(pen, (0.0, -radius), (0.0, radius), ["#66748c", "#232b3a"])
  pen.fill()
  draw.circle(pen, 0.0, 0.0, radius - 3.5)
  draw.shade(pen, (0.0, -radius), (0.0, radius), ["#04060a", "#121927"])
  pen.fill()
}

fn paint_scale(pen: Pen, dial: Dial, reach: Int) {
  for mark in -reach..=reach {
    tick = [dial.point(F64(mark), needle_length - 3.0), dial.point(F64(mark), needle_length + 2.0)]
    draw.line(pen, tick, dial.color, 1.8)
    if mark % dial.numbered_every == 0 {
      (x, y) = dial.point(F64(mark), numbers_at)
      draw.write(pen, effect.with_sign(mark), x, y, 11, "#c5d0e0")
    }
  }
}

fn paint_needle(pen: Pen, dial: Dial, amount: F64) {
  pen.rotate(dial.rest + dial.swing * amount)
  pen.shadow_color = dial.color
  pen.shadow_blur = 14
  draw.path(pen, [(-4.0, 9.0), (0.0, -needle_length), (4.0, 9.0)])
  draw.fill(pen, dial.color)
  pen.shadow_blur = 0
  draw.disc(pen, 0.0, 0.0, 5.5, "#39445a")
}
