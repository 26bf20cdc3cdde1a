// The diagram, with a callout for each nozzle.
import ../art/blueprint { Blueprint }
import ../art/picture { Picture }
import ../game
import ../rules/hull { NozzleId }
import ./figures { Figures }

pub view DiagramPanel() {
  live hull = game.mission.hull()

  <section class="panel diagram" aria-label="Diagram">
    <h2>"Label the nozzles"</h2>
    <div class="blueprint">
      <Picture
        scene={:blueprint(Blueprint { hull: @hull })}
        label="The capsule from above, nose up"
      />
      for id, y in blueprint.callout_heights(@hull) key id { <Callout id={id} y={y}/> }
    </div>
  </section>
}

view Callout(id: NozzleId, y: F64) {
  live nozzle = game.mission.hull().nozzles[id]

  <div class="callout {@nozzle.side.name}" style.top="{100.0 * y / blueprint.height}%">
    <span class="nozzle-number">"{id + 1}"</span>
    <Figures shown={@nozzle.effect()}/>
  </div>
}
