// The diagram, with a callout for each nozzle, and the tray of loose labels.
import ../art/blueprint { Blueprint }
import ../art/picture { Picture }
import ../game
import ../labeling
import ../rules/diagram { Label, labels }
import ../rules/hull { NozzleId }
import ./figures { Figures }
import ./ground_control { PlacementLine }

live hull = game.mission.hull()
live diagram = game.mission.diagram
live has_figures = game.mission.serial.model.has_figures

pub view DiagramPanel() {
  <section class="panel diagram" aria-label="Diagram">
    <h2>"Label the nozzles"</h2>
    <div class="blueprint">
      <Drawing/>
      for id, y in blueprint.callout_heights(@hull) key id { <Callout id={id} y={y}/> }
    </div>
    <Tray/>
    <DockButton/>
    if labeling.dragged is some(label) {
      <div
        class="tape dragged"
        class.dead={label == :dead}
        style.left="{labeling.pointer.x}px"
        style.top="{labeling.pointer.y}px"
      >
        {label.name()}
      </div>
    }
  </section>
}

// A nozzle in the drawing acts as its callout does. The keyboard has just the callouts.
view Drawing() {
  var is_over_nozzle = false
  live drawing = Blueprint { hull: @hull, chosen: labeling.chosen_nozzle, dead: @diagram.dead }

  <div
    class="drawing"
    role="presentation"
    class.is-over-nozzle={@is_over_nozzle}
    on.pointermove={
      @is_over_nozzle = labeling.drawn_nozzle_at(event.client_x, event.client_y) is not none
    }
    on.click={
      if labeling.drawn_nozzle_at(event.client_x, event.client_y) is some(id) {
        labeling.press_nozzle(id)
      }
    }
  >
    <Picture scene={:blueprint(@drawing)} label="The capsule from above, nose up" id="blueprint"/>
  </div>
}

view Callout(id: NozzleId, y: F64) {
  live nozzle = @hull.nozzles[id]

  <div
    id="callout-{id + 1}"
    class="callout {@nozzle.side.name}"
    class.is-dead={@diagram.dead == id}
    style.top="{100.0 * y / blueprint.height}%"
  >
    <button
      class="plain socket"
      aria-label="Nozzle {id + 1}"
      aria-describedby="about-{id + 1}"
      aria-pressed={labeling.chosen_nozzle == id}
      on.click={labeling.press_nozzle(id)}
    >
      "{id + 1}"
    </button>
    <span id="about-{id + 1}" hidden>{@nozzle.in_words()}</span>
    if @has_figures { <Figures shown={@nozzle.effect()}/> }
    for label in labels key label.name() {
      if @diagram.place_of(label) == id { <Tape label={label}/> }
    }
  </div>
}

view Tape(label: Label) {
  <button
    class="plain tape"
    class.dead={label == :dead}
    aria-label="Label {label.name()}"
    aria-pressed={labeling.chosen_label == label}
    class.lifted={labeling.dragged == label}
    on.click={labeling.press_label(label)}
    on.pointerdown={labeling.grab(label, event)}
  >
    {label.name()}
  </button>
}

view Tray() {
  <div class="tray" tabindex="-1">
    <div class="loose">
      for label in @diagram.loose_labels() key label.name() { <Tape label={label}/> }
    </div>
    <p class="prompt" role="status">
      if labeling.chosen_label is some(label) {
        "Now choose a nozzle for {label.name()}. "
        if @diagram.place_of(label) is not none {
          <button class="link" on.click={labeling.move(label, none)}>"Or peel it off"</button>
        }
      } else if labeling.chosen_nozzle is some(nozzle) {
        "Now choose a label for nozzle {nozzle + 1}."
      } else if @diagram.is_finished() {
        "Every label is on. You can still move them."
      } else {
        "Drag a label to its nozzle, or press each in turn. "
        <button class="link" on.click={labeling.guess_the_rest()}>"Or guess the rest"</button>
      }
    </p>
    <PlacementLine/>
  </div>
}

view DockButton() {
  <button
    class="primary big"
    disabled={not @diagram.is_finished()}
    on.click={
      labeling.cancel()
      game.launch()
    }
  >
    if @diagram.is_finished() {
      "Dock by this diagram"
    } else {
      "{@diagram.loose_labels().size.with_noun("label", "labels")} to go"
    }
  </button>
}
