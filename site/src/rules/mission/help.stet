// Ground control's help.
part of mission

pub fn Mission.ask_about(edit self, pair: Pair) {
  claim if old @stage == :working { @hints.has(pair) } else { identical(self, old self) }
  claim identical(self, Mission { ..old self, hints: @hints })

  if @stage == :working and not @hints.has(pair) { @hints.push(pair) }
}

// Whether every wiring that fits the log has the label where it really is.
spec fn Mission.settles(self, label: Label) -> Bool {
  every wiring: Wiring {
    if fits(wiring, @capsule.hull, @readings) {
      label.nozzle_in(wiring) == label.nozzle_in(@capsule.wiring)
    }
  }
}

// Whether ground control has yet to place its one label.
pub fn Mission.has_offer(self) -> Bool { @stage == :working and @placement is none }

// Has ground control stick a label on its right nozzle, if the readings settle which that is.
pub fn Mission.ask_to_place(edit self, label: Label) {
  claim if old @stage == :working and old @placement is none and old @settles(label) {
    @placement is some(placed)
      and placed.label == label
      and @diagram.place_of(label) == placed.nozzle
      and keeps_other_labels(old @diagram, @diagram, label, placed.nozzle)
  } else {
    identical(self, old self)
  }

  claim identical(self, Mission { ..old self, diagram: @diagram, placement: @placement })

  // Help never undoes what the player had right.
  claim every other: Label {
    right = other.nozzle_in(@capsule.wiring)
    if old @diagram.place_of(other) == right { @diagram.place_of(other) == right }
  }

  if not @has_offer() { return }
  nozzle = deduction.settled_nozzle(@capsule.hull, @readings, label) else return
  @diagram.move(label, nozzle)
  @placement = Placement { label, nozzle }
}
