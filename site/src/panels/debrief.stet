// How the flight ended, and what the player can do next.
import icons { Icon }
import ../game
import ../hangar
import ../rules/chart { Chart }
import ../rules/flight { Outcome }
import ../rules/hull { NozzleId, nozzle_count }
import ../rules/wiring { Pair, Wiring }
import ./model_look

live star_goals = [
  "Docked",
  "Every label right on the first flight",
  model_look.current.third_star_goal,
]

table verdict(outcome: Outcome, is_right: Bool) -> (Str, Str) {
  :docked        | true  => ("Hard dock!", "The latches are closed, and every label was right. Welcome aboard.")
  :docked        | false => ("Docked, by luck", "Your diagram has mistakes, but the burns got you there anyway.")
  :crashed(_, _) | _     => ("That was the station", "The autopilot followed your diagram to the letter. The crew would like a word.")
  :adrift        | _     => ("Adrift", "The autopilot reports a perfect docking. The view from your window disagrees.")
}

pub view Debrief(outcome: Outcome) {
  (headline, story) = verdict(outcome, game.mission.answer() == game.mission.diagram.to_wiring())

  <div class="debrief" class.docked={outcome == :docked}>
    <h3 tabindex="-1" autofocus>{headline}</h3>
    <p>{story}</p>
    if outcome == :docked { <Stars/> }
    if game.mission.answer() is some(answer) {
      <h4>"The real wiring"</h4>
      <ol class="answer">
        for nozzle in 0..nozzle_count { <Answer answer={answer} nozzle={nozzle}/> }
      </ol>
      if model_look.current.reckoning is some(prices) { <Reckoning prices={prices}/> }
      <button class="primary big" on.click={hangar.open()}>"Next capsule"</button>
    } else {
      <button class="primary big" on.click={game.revise()}>"Fix the diagram"</button>
      <button on.click={game.give_up()}>"Give up and see the wiring"</button>
    }
  </div>
}

view Stars() {
  <ul class="stars" aria-label="{game.mission.stars()} of 3 stars">
    for at, goal in @star_goals key at {
      <li class.earned={at < game.mission.stars()}><Icon name={icons.star}/>{goal}</li>
    }
  </ul>
}

// What the player spent, beside the best that they could have planned.
view Reckoning(prices: Chart) {
  live survey = prices.cheapest_survey()

  <dl class="reckoning">
    <div>
      <dt>"You spent {game.mission.spent().with_noun("unit", "units")}"</dt>
      <dd>{listed(game.mission.readings.map(reading => reading.pair))}</dd>
    </div>
    <div>
      <dt>"A cheapest survey: {prices.par()}"</dt>
      <dd>{listed(@survey.one.pairs())}</dd>
      <dd>{listed(@survey.other.pairs())}</dd>
    </div>
  </dl>
}

fn listed(pairs: [Pair]) -> Text {
  if pairs.is_empty() { "No tests" } else { pairs.map(pair => pair.letters()).join(" ") }
}

view Answer(answer: Wiring, nozzle: NozzleId) {
  guessed = game.mission.diagram.to_wiring() else panic("only a finished diagram is flown")
  (real, guess) = (labels_on(answer, nozzle), labels_on(guessed, nozzle))

  <li class.wrong={real != guess}>
    "{nozzle + 1} "
    <b>{real}</b>
    if real != guess { <small>" not {guess}"</small> }
  </li>
}

fn labels_on(wiring: Wiring, nozzle: NozzleId) -> Text {
  letter = wiring.switch_of(nozzle).letter
  if wiring.dead == nozzle { "{letter} dead" } else { letter }
}
