// The choice of models, each with the player's best result.
import icons { Icon }
import widgets/dialog
import ../game
import ../hangar
import ../rules/shipyard { Model }

pub view HangarDialog() {
  <dialog.Dialog aria-label="Choose a capsule" on.close={hangar.close()}>
    <h2>"Choose a capsule"</h2>
    <div class="models">
      for model in Model.all { <ModelButton model={model}/> }
    </div>
    <footer><button on.click={hangar.close()}>"Cancel"</button></footer>
  </dialog.Dialog>
}

view ModelButton(model: Model) {
  best = game.best_stars(model)

  <button class="plain model" id="model-{model.name}" on.click={hangar.choose(model)}>
    <b>{model.title}</b>
    <span class="best" role="img" aria-label="Best: {best} of 3 stars">
      for star in 0..3 {
        <span class.earned={star < best}><Icon name={icons.star}/></span>
      }
    </span>
    <small>{model.summary}</small>
  </button>
}
