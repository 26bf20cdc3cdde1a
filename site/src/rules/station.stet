// The shape of the station, and what happens when the capsule touches it.
import math { pi }
import ./motion { Body, Vector }

pub type PartKind = truss | solar_array | tunnel | habitat
pub data Part { kind: PartKind, left: F64, right: F64, bottom: F64, top: F64 }

// The tip of the capsule's docking probe, measured from its center of mass.
pub const probe = Vector { y: 3.8 }

// A docked capsule is at the origin, with its nose to the right.
pub const port = Vector { x: probe.y }

pub const parts: List<Part> = [
  Part { kind: :truss, left: 12.4, right: 13.6, bottom: -7.0, top: 7.0 },
  Part { kind: :solar_array, left: 9.0, right: 17.0, bottom: 6.0, top: 19.0 },
  Part { kind: :solar_array, left: 9.0, right: 17.0, bottom: -19.0, top: -6.0 },
  Part { kind: :tunnel, left: port.x, right: 21.0, bottom: -1.3, top: 1.3 },
  Part { kind: :habitat, left: 6.0, right: 19.0, bottom: -3.2, top: 3.2 },
  Part { kind: :habitat, left: 20.0, right: 29.0, bottom: -2.5, top: 2.5 },
]

// Points down the capsule's right side, close enough together that no part can pass between them.
const flank = [
  (1.0, 3.0), (1.5, 2.0), (2.0, 1.0), (2.0, 0.0), (2.0, -1.0), (2.0, -2.0), (2.0, -3.0),
  (1.0, -3.0), (0.0, -3.0),
]

const outline: List<Vector> =
  [probe] + flank.flat_map(((x, y)) => [Vector { x, y }, Vector { x: -x, y }])

fn Part.holds(self, point: Vector) -> Bool {
  @left <= point.x <= @right and @bottom <= point.y <= @top
}

// Where the capsule is touching the station, if it is.
pub fn contact(capsule: Body) -> Vector? {
  outline
    .map(point => capsule.locate(point))
    .first_where(point => parts.any(part => part.holds(point)))
}

// The latches only catch a probe that arrives centered, straight, slow and steady.
pub fn latches(capsule: Body) -> Bool {
  is_centered = (capsule.locate(probe) - port).length() < 0.5
  is_straight = (capsule.heading - pi / 2.0).cos() > 5.0.to_radians().cos()
  is_centered and is_straight and capsule.velocity.length() < 2.5 and capsule.spin.abs() < 0.1
}
