// Sticking labels on the diagram. The player chooses a label and a nozzle, in either order,
// or drags the one to the other.
import page
import extra/sortable/dragging
import ./art/blueprint
import ./game
import ./placement
import ./rules/diagram { Label }
import ./rules/hull { NozzleId, nozzle_count }
import ./rules/motion { Vector }

type Choice = nothing | label(Label) | nozzle(NozzleId)

var choice = Choice.nothing

pub live chosen_label: Label? = if @choice is :label(label) { label } else { none }
pub live chosen_nozzle: NozzleId? = if @choice is :nozzle(nozzle) { nozzle } else { none }

// Ground control's last reply goes as soon as the player turns to a label or a nozzle, or cancels.
fn choose(choice: Choice) {
  @choice = choice
  placement.forget_declined()
}

pub fn cancel() { choose(:nothing) }

pub fn move(label: Label, to: NozzleId?) {
  game.move_label(label, to)
  cancel()
}

pub fn press_nozzle(nozzle: NozzleId) {
  if @chosen_label is some(label) {
    move(label, nozzle)
  } else {
    choose(if @chosen_nozzle == nozzle { :nothing } else { :nozzle(nozzle) })
  }
}

pub fn press_label(label: Label) {
  place = game.mission.diagram.place_of(label)
  match @choice {
    :nozzle(nozzle) => move(label, nozzle)
    :label(held) if held == label => cancel()
    // A label that's on the diagram covers its nozzle, so this press was meant for the nozzle.
    :label(held) if place is not none => move(held, place)
    else => choose(:label(label))
  }
}

// Sticks each loose label on at random, for a player who's stuck or who wants to see a crash.
pub fn guess_the_rest() {
  for label in game.mission.diagram.loose_labels() {
    free = game.mission.diagram.room_for(label)
    move(label, free[Random.below(free.size)])
  }
}

live drag =
  dragging.drag<Label>(on.lift: choose(:label(value)), on.drop: drop(), on.cancel: cancel())

// The label that's being dragged, and where in the window it is.
pub live dragged: Label? = if @drag.is_lifted { @chosen_label } else { none }
pub live pointer = @drag.pointer

pub fn grab(label: Label, event: PointerEvent) { @drag.begin(label, event.handle, on_handle: true) }

// A label that's let go anywhere but on a callout or a drawn nozzle floats back to the tray.
fn drop() {
  label = @chosen_label else return
  move(label, nozzle_under_pointer())
}

fn nozzle_under_pointer() -> NozzleId? {
  for nozzle in 0..nozzle_count {
    box = page.rect("#callout-{nozzle + 1}") else continue
    if 0.0 <= @pointer.x - box.x <= box.width and 0.0 <= @pointer.y - box.y <= box.height {
      return nozzle
    }
  }

  drawn_nozzle_at(@pointer.x, @pointer.y)
}

// The nozzle whose number or bell is drawn at this point of the window.
pub fn drawn_nozzle_at(x: F64, y: F64) -> NozzleId? {
  box = try page.rect("#blueprint")
  point = Vector { x: x - box.x, y: y - box.y } * (blueprint.width / box.width)
  blueprint.nozzle_near(game.mission.hull(), point)
}
