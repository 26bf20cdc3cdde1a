// A callout's leader line, which runs like a string that's pulled taut round pegs.
import ../rules/motion { Vector }

// The line passes this far to the right of the center as it's seen on the screen, or to the left if
// that's negative.
pub data Peg { center: Vector, offset: F64 }

// A line may come this much closer than its offset, or it would bend round a peg without end.
const slack = 1.0

// The line's corners, in order, without its two ends.
pub fn bends(from: Vector, to: Vector, pegs: [Peg]) -> List<Vector> {
  length = (to - from).length()
  ahead = (to - from) / length
  right = Vector { x: -ahead.y, y: ahead.x }
  var deepest = slack
  var bend: Vector? = none
  for peg in pegs {
    passing = peg.center + right * peg.offset
    aside = dot(passing - from, right)
    depth = if peg.offset > 0.0 { aside } else { -aside }
    if 0.0 < dot(passing - from, ahead) < length and depth > deepest {
      deepest = depth
      bend = passing
    }
  }

  corner = bend else return []
  bends(from, corner, pegs) + [corner] + bends(corner, to, pegs)
}

fn dot(one: Vector, other: Vector) -> F64 { one.x * other.x + one.y * other.y }
