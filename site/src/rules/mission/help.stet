// Ground control gives two kinds of help. An explanation lists the nozzles that could have given a
// reading, and a placement sticks one label on its right nozzle. stars.stet has what they cost.
part of mission

// What comes of asking for a placement. It's unavailable after a launch, or once it's been used.
pub type Reply = placed | unsettled | unavailable

pub fn Mission.ask_to_explain(edit self, pair: Pair) {
  claim if old @stage == :working { @explained.has(pair) } else { identical(self, old self) }
  claim identical(self, Mission { ..old self, explained: @explained })

  if @stage == :working and not @explained.has(pair) { @explained.push(pair) }
}

// Whether every wiring that fits the log has the label where it really is.
spec fn Mission.settles(self, label: Label) -> Bool {
  every wiring: Wiring {
    if fits(wiring, @capsule.hull, @readings) {
      label.nozzle_in(wiring) == label.nozzle_in(@capsule.wiring)
    }
  }
}

// Whether ground control has yet to place its one label.
fn Mission.can_place(self) -> Bool { @stage == :working and @placement is none }

// Has ground control stick a label on its right nozzle, if the readings settle which that is.
pub fn Mission.ask_to_place(edit self, label: Label) -> Reply {
  spec is_available = old @stage == :working and old @placement is none
  claim (result == :unavailable) == not is_available
  claim (result == :placed) == (is_available and old @settles(label))
  claim if is_available and old @settles(label) {
    @placement is some(placed)
      and placed.label == label
      and @diagram.place_of(label) == placed.nozzle
      and keeps_other_labels(old @diagram, @diagram, label, placed.nozzle)
  } else {
    identical(self, old self)
  }

  claim identical(self, Mission { ..old self, diagram: @diagram, placement: @placement })

  // Help never undoes what the player had right.
  claim every other: Label {
    right = other.nozzle_in(@capsule.wiring)
    if old @diagram.place_of(other) == right { @diagram.place_of(other) == right }
  }

  if not @can_place() { return :unavailable }
  nozzle = deduction.settled_nozzle(@capsule.hull, @readings, label) else return :unsettled
  @diagram.move(label, nozzle)
  @placement = Placement { label, nozzle }
  :placed
}
