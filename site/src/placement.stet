// Asking ground control to place a label. The mission keeps a label that was placed, and this keeps
// one that was declined, which isn't saved.
import ./game
import ./rules/capsule { Reading }
import ./rules/diagram { Label }
import ./rules/shipyard { Serial }

// A label that ground control wouldn't place, and the log that it went by.
type Declined { label: Label, serial: Serial, readings: List<Reading> }

var declined: Declined? = none

pub fn ask(label: Label) {
  reply = game.ask_to_place(label)
  @declined = if reply == :unsettled { declined_now(label) } else { none }
}

pub fn forget_declined() { @declined = none }

// Another reading might settle the label, so the reply lasts only while the log is the same.
pub fn declined_label() -> Label? {
  label = try @declined?.label
  if @declined == declined_now(label) { label } else { none }
}

fn declined_now(label: Label) -> Declined {
  Declined { label, serial: game.mission.serial, readings: game.mission.readings }
}
