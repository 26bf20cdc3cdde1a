// Sticking labels on the diagram. The player chooses a label and a nozzle, in either order.
import ./game
import ./rules/diagram { Label }
import ./rules/hull { NozzleId }

type Choice = nothing | label(Label) | nozzle(NozzleId)

var choice = Choice.nothing

pub live chosen_label: Label? = if @choice is :label(label) { label } else { none }
pub live chosen_nozzle: NozzleId? = if @choice is :nozzle(nozzle) { nozzle } else { none }

pub fn cancel() { @choice = :nothing }

pub fn move(label: Label, to: NozzleId?) {
  game.move_label(label, to)
  cancel()
}

pub fn press_nozzle(nozzle: NozzleId) {
  if @chosen_label is some(label) {
    move(label, nozzle)
  } else {
    @choice = if @chosen_nozzle == nozzle { :nothing } else { :nozzle(nozzle) }
  }
}

pub fn press_label(label: Label) {
  place = game.mission.diagram.place_of(label)
  match @choice {
    :nozzle(nozzle) => move(label, nozzle)
    :label(held) if held == label => cancel()
    // A label that's on the diagram covers its nozzle, so this press was meant for the nozzle.
    :label(held) if place is not none => move(held, place)
    else => @choice = :label(label)
  }
}
