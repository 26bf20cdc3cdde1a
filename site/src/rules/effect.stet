// What the three instruments show, as seen by a pilot who faces the capsule's nose.

// Right, forward and clockwise are positive.
pub data Effect { sideways: Int = 0, forward: Int = 0, spin: Int = 0 }

pub fn Effect.plus(self, other: Effect) -> Effect {
  Effect {
    sideways: @sideways + other.sideways,
    forward: @forward + other.forward,
    spin: @spin + other.spin,
  }
}

pub fn Effect.times(self, factor: Int) -> Effect {
  Effect { sideways: @sideways * factor, forward: @forward * factor, spin: @spin * factor }
}

// `reach` is the most that two nozzles can show.
pub table Instrument | title: Str | reach: Int {
  sideways           | "Sideways" | 2
  forward            | "Fore–aft" | 2
  spin               | "Spin"     | 6
}

pub fn Effect.on(self, instrument: Instrument) -> Int {
  match instrument {
    :sideways => @sideways
    :forward => @forward
    :spin => @spin
  }
}

pub fn with_sign(amount: Int) -> Text {
  if amount > 0 { "+{amount}" } else if amount < 0 { "−{-amount}" } else { "0" }
}
