// What the three instruments show, as seen by a pilot who faces the capsule's nose.

// Right, forward and clockwise are positive.
pub data Effect { sideways: Int = 0, forward: Int = 0, spin: Int = 0 }

pub fn Effect.plus(self, other: Effect) -> Effect {
  Effect {
    sideways: @sideways + other.sideways,
    forward: @forward + other.forward,
    spin: @spin + other.spin,
  }
}

pub fn Effect.times(self, factor: Int) -> Effect {
  Effect { sideways: @sideways * factor, forward: @forward * factor, spin: @spin * factor }
}
