// The autopilot's flight, and what the player can do after a miss.
part of mission

// The capsule as the player believes it to be, once the diagram is finished.
pub fn Mission.believed_capsule(self) -> Capsule? {
  claim result?.wiring == @diagram.to_wiring()
  claim if result is some(believed) { believed.hull == @capsule.hull }

  Capsule { hull: @capsule.hull, wiring: try @diagram.to_wiring() }
}

fn Mission.burns(self) -> List<Burn>? { autopilot.plan(try @believed_capsule()) }

// Whatever the real wiring, the dead nozzle and the readings are, the same diagram gets the same
// burns, and the same green outline.
pub proof fn burns_follow_the_diagram_alone(one: Mission, other: Mission) {
  require identical(one.hull(), other.hull()) and identical(one.diagram, other.diagram)
  claim identical(one.burns(), other.burns())
  claim identical(one.rehearsal(), other.rehearsal())
}

// What would really happen if the autopilot flew.
fn Mission.attempt(self) -> Flight? { flight.fly(try @burns(), @capsule) }

// What happened at the last launch. A flight has the real wiring in it, so there's none to look at
// while the player is working.
pub fn Mission.flight(self) -> Flight? {
  claim (result is none) == (@stage == :working or @burns() is none)
  claim if result is some(flown) {
    identical(some(flown.burns), @burns()) and identical(flown.capsule, @capsule)
  }

  if @stage == :working { none } else { @attempt() }
}

// What the autopilot believes is happening.
pub fn Mission.rehearsal(self) -> Flight? {
  claim identical(result?.burns, @burns())
  claim if result is some(believed) { identical(some(believed.capsule), @believed_capsule()) }

  flight.fly(try @burns(), try @believed_capsule())
}

pub fn Mission.launch(edit self) {
  // It's the real flight that decides, and not the one that the autopilot believes in.
  claim if old @stage == :working and old @attempt() is some(flown) {
    if flown.outcome == :docked {
      identical(self, Mission { ..old self, stage: :docked })
    } else {
      identical(self, Mission { ..old self, stage: :missed, has_missed: true })
    }
  } else {
    identical(self, old self)
  }

  if @stage != :working { return }
  flown = @attempt() else return
  if flown.outcome == :docked {
    @stage = :docked
  } else {
    @stage = :missed
    @has_missed = true
  }
}

// After a miss, the player may go back to the diagram with the fuel that's left, or give up.
pub fn Mission.revise(edit self) {
  claim @stage == if old @stage == :missed { :working } else { old @stage }
  claim identical(self, Mission { ..old self, stage: @stage })

  if @stage == :missed { @stage = :working }
}

pub fn Mission.give_up(edit self) {
  claim @stage == if old @stage == :missed { :given_up } else { old @stage }
  claim identical(self, Mission { ..old self, stage: @stage })

  if @stage == :missed { @stage = :given_up }
}
