// How the flight ended, and what the player can do next.
import icons { Icon }
import ../game
import ../hangar
import ../rules/flight { Outcome }
import ../rules/hull { NozzleId, nozzle_count }
import ../rules/wiring { Wiring }

const star_goals = [
  "Docked",
  "Every label right on the first flight",
  "…in six tests or fewer, with no hints",
]

table verdict(outcome: Outcome, is_right: Bool) -> (Str, Str) {
  :docked        | true  => ("Hard dock!", "The latches are closed, and every label was right. Welcome aboard.")
  :docked        | false => ("Docked, by luck", "Your diagram has mistakes, but the burns got you there anyway.")
  :crashed(_, _) | _     => ("That was the station", "The autopilot followed your diagram to the letter. The crew would like a word.")
  :adrift        | _     => ("Adrift", "The autopilot reports a perfect docking. The view from your window disagrees.")
}

pub view Debrief(outcome: Outcome) {
  (headline, story) = verdict(outcome, game.mission.answer() == game.mission.diagram.finished())

  <div class="debrief" class.docked={outcome == :docked}>
    <h3 tabindex="-1" autofocus>{headline}</h3>
    <p>{story}</p>
    if outcome == :docked { <Stars/> }
    if game.mission.answer() is some(answer) {
      <h4>"The real wiring"</h4>
      <ol class="answer">
        for nozzle in 0..nozzle_count { <Answer answer={answer} nozzle={nozzle}/> }
      </ol>
      <button class="primary big" on.click={hangar.open()}>"Next capsule"</button>
    } else {
      <button class="primary big" on.click={game.revise()}>"Fix the diagram"</button>
      <button on.click={game.give_up()}>"Give up and see the wiring"</button>
    }
  </div>
}

view Stars() {
  <ul class="stars" aria-label="{game.mission.stars()} of 3 stars">
    for at, goal in star_goals key at {
      <li class.earned={at < game.mission.stars()}><Icon name={icons.star}/>{goal}</li>
    }
  </ul>
}

view Answer(answer: Wiring, nozzle: NozzleId) {
  drawn = game.mission.diagram.finished() else panic("only a finished diagram is flown")
  (real, guess) = (labels_on(answer, nozzle), labels_on(drawn, nozzle))

  <li class.wrong={real != guess}>
    "{nozzle + 1} "
    <b>{real}</b>
    if real != guess { <small>" not {guess}"</small> }
  </li>
}

fn labels_on(wiring: Wiring, nozzle: NozzleId) -> Text {
  letter = wiring.switch_of(nozzle).letter
  if wiring.dead == nozzle { "{letter} dead" } else { letter }
}
