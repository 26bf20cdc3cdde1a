// Where a nozzle can be mounted, and what it does to the capsule from there.
import ./effect { Effect }

// A distance from the center of mass, in squares of the diagram's grid.
type Offset = Int where -3 <= it <= 3
type Step = Int where -1 <= it <= 1

// These are the mounts on the right side, from nose to tail, with y toward the nose. The jet is the
// way that the gas leaves.
pub table Mount   | x: Offset | y: Offset | jet_x: Step | jet_y: Step | place: Str {
  nose_ahead      | 1         | 3         | 0           | 1           | "nose"
  nose_canted     | 1         | 3         | 1           | 1           | "nose"
  nose_out        | 1         | 3         | 1           | 0           | "nose"
  shoulder_ahead  | 2         | 1         | 0           | 1           | "shoulder"
  shoulder_canted | 2         | 1         | 1           | 1           | "shoulder"
  shoulder_out    | 2         | 1         | 1           | 0           | "shoulder"
  waist_out       | 2         | -1        | 1           | 0           | "waist"
  waist_canted    | 2         | -1        | 1           | -1          | "waist"
  tail_out        | 2         | -3        | 1           | 0           | "tail"
  tail_canted     | 2         | -3        | 1           | -1          | "tail"
  tail_astern     | 2         | -3        | 0           | -1          | "tail"
  base_astern     | 1         | -3        | 0           | -1          | "base"
}

pub fn Mount.is_canted(self) -> Bool { @jet_x != 0 and @jet_y != 0 }

pub type Side = left | right
pub data Nozzle { side: Side, mount: Mount }

fn Nozzle.mirrored(self, x: Offset) -> Int {
  if @side == :left { -x } else { x }
}

pub fn Nozzle.position(self) -> (Int, Int) { (@mirrored(@mount.x), @mount.y) }
pub fn Nozzle.jet(self) -> (Int, Int) { (@mirrored(@mount.jet_x), @mount.jet_y) }

// The capsule is pushed away from the jet, and spun by that push times its lever arm.
pub fn Nozzle.effect(self) -> Effect {
  // A working nozzle can never be taken for the dead one.
  claim result != Effect {}
  claim result.sideways.abs() <= 1 and result.forward.abs() <= 1 and result.spin.abs() <= 3

  (x, y) = @position()
  (jet_x, jet_y) = @jet()
  Effect { sideways: -jet_x, forward: -jet_y, spin: x * jet_y - y * jet_x }
}

// All that the drawing shows of a nozzle, for someone who can't see it.
pub fn Nozzle.in_words(self) -> Text {
  along = if @mount.y > 0 { "{@mount.y} ahead" } else { "{-@mount.y} astern" }
  var ways = List<Text>()
  if @mount.jet_x != 0 { ways.push(@side.name) }
  if @mount.jet_y != 0 {
    ways.push(if @mount.jet_y > 0 { "ahead" } else { "astern" })
  }

  "On the {@mount.place}, {@mount.x} {@side.name} and {along} of center, pointing {ways.join(" and ")}"
}
