// The capsule as a camera outside sees it in a test. No jets show, since they'd give the game away.
import browser
import ../rules/effect { Effect }
import ../rules/hull { Hull }
import ../rules/motion { Body, Vector }
import ./craft
import ./draw { Pen }
import ./sky

pub const width = 360.0
pub const height = 260.0

const square = 13.0
const echoes = 5

// `seconds` is the time since the burn began.
pub data Tracking { hull: Hull, shown: Effect, seconds: F64 }

pub fn Tracking.paint(self, pen: Pen) {
  sky.paint(pen, width, height, 0.0)
  pen.transform(square, 0, 0, -square, width / 2.0, height / 2.0)
  paint_crosshairs(pen)

  // The outlines that it leaves behind still show the motion once the picture has stopped.
  for echo in 0..echoes {
    age = F64(echo) / F64(echoes)
    craft.paint_outline(pen, @body_at(@seconds * age), "rgb(255 193 94 / {0.2 + 0.5 * age})")
  }

  craft.paint(pen, @body_at(@seconds), @hull)
}

fn Tracking.body_at(self, seconds: F64) -> Body {
  push = Vector { x: F64(@shown.sideways), y: F64(@shown.forward) }
  Body { position: push * 1.2 * seconds, heading: F64(@shown.spin) * 0.1 * seconds }
}

fn paint_crosshairs(pen: Pen) {
  color = "#9fd8ff2a"
  draw.line(pen, [(-14.0, 0.0), (14.0, 0.0)], color, 0.07)
  draw.line(pen, [(0.0, -10.0), (0.0, 10.0)], color, 0.07)
  draw.circle(pen, 0.0, 0.0, 5.8)
  draw.stroke(pen, color, 0.07)
}
