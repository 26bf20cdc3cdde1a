// A capsule's eight nozzles, which the player can see.
import json { Json }
import ./nozzle { Mount, Nozzle }
import ./effect { Effect }

pub const nozzle_count = 8

// A nozzle's place in its hull's list. The page numbers them from 1.
pub type NozzleId = Int where 0 <= it < nozzle_count

pub const all_nozzles: List<NozzleId> = [0, 1, 2, 3, 4, 5, 6, 7]

pub type Hull { pub readonly nozzles: List<Nozzle> }
  claim @nozzles.size == nozzle_count
  // No two nozzles have the same effect on the instruments.
  claim every later in 0..nozzle_count {
    every earlier in 0..later { @nozzles[earlier].effect() != @nozzles[later].effect() }
  }

pub Hull is Json

// This is none unless there are eight nozzles with eight different effects.
pub fn Hull.from_nozzles(nozzles: [Nozzle]) -> Hull? {
  if nozzles.size != nozzle_count { return none }
  for later in 0..nozzle_count {
    if nozzles[..later].any(earlier => earlier.effect() == nozzles[later].effect()) { return none }
  }

  Hull { nozzles }
}

// What a nozzle does, given which one is dead.
pub fn Hull.effect_of(self, nozzle: NozzleId, dead: NozzleId?) -> Effect {
  if dead == nozzle { Effect {} } else { @nozzles[nozzle].effect() }
}

// The textbook layout, whose left side mirrors its right.
pub fn Hull.symmetric() -> Hull {
  Hull {
    nozzles: [
      Nozzle { side: :left, mount: :nose_ahead },
      Nozzle { side: :left, mount: :nose_out },
      Nozzle { side: :left, mount: :tail_out },
      Nozzle { side: :left, mount: :base_astern },
      Nozzle { side: :right, mount: :nose_ahead },
      Nozzle { side: :right, mount: :nose_out },
      Nozzle { side: :right, mount: :tail_out },
      Nozzle { side: :right, mount: :base_astern },
    ],
  }
}
