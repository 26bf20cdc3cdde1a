// A body that moves freely in a plane. Lengths are in squares of the diagram's grid, and y is up.

pub data Vector { x: F64 = 0.0, y: F64 = 0.0 }
pub Vector is vector

pub fn Vector.length(self) -> F64 { @x.hypot(@y) }

pub fn Vector.turned_clockwise(self, radians: F64) -> Vector {
  (sin, cos) = (radians.sin(), radians.cos())
  Vector { x: @x * cos + @y * sin, y: @y * cos - @x * sin }
}

// The heading is in radians, clockwise from straight up, and the spin is how fast that grows.
pub data Body {
  position: Vector = Vector {},
  velocity: Vector = Vector {},
  heading: F64 = 0.0,
  spin: F64 = 0.0,
}

// The push is in the body's own frame, so it turns as the body does.
pub fn Body.advance(edit self, seconds: F64, push: Vector = Vector {}, twist: F64 = 0.0) {
  @velocity += push.turned_clockwise(@heading) * seconds
  @spin += twist * seconds
  @position += @velocity * seconds
  @heading += @spin * seconds
}

// Where a point of the body is in the world.
pub fn Body.locate(self, point: Vector) -> Vector { @position + point.turned_clockwise(@heading) }
