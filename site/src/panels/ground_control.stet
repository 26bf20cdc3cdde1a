// All that ground control says: its free advice, and its two kinds of help, the explanation and the
// placement. It knows no more than the player does.
import icons { Icon }
import ../bench
import ../game
import ../labeling
import ../placement
import ../rules/capsule { Reading }
import ../rules/deduction { Cause }
import ../rules/shipyard { Model }
import ./model_look

type Help = explanation | placement

live is_third_star_at_stake = game.mission.is_third_star_in_reach()

table price_of(help: Help, is_third_star_at_stake: Bool) -> Str {
  :explanation | true  => "Asking costs the third star."
  :placement   | true  => "It costs the third star."
  _            | false => "It costs no star now."
}

pub view GroundControl() {
  <div class="radio">
    <h3><Icon name={icons.radio_tower}/>"Ground control"</h3>
    <p class="explanation" role="status">
      if bench.shown is some(reading) and is_explained(reading) { {explanation(reading)} }
    </p>
    <p class="advice">{advice()}</p>
    if bench.shown is some(reading) and not is_explained(reading) {
      <button class="small" on.click={game.ask_to_explain(reading.pair)}>
        "Explain {reading.pair.name()}"
      </button>
      <small>{price_of(:explanation, @is_third_star_at_stake)}</small>
    }
  </div>
}

// This is in the diagram's tray. It has the button that asks, and then the reply in its place.
pub view PlacementLine() {
  <p class="placement" role="status">
    if game.mission.placement is some(placed) {
      <span class="placed">"{placed.label.name()} goes on nozzle {placed.nozzle + 1}."</span>
    } else if labeling.chosen_label is some(label) {
      <button
        class="small"
        aria-describedby="placement-price"
        on.click={
          labeling.cancel()
          placement.ask(label)
        }
      >
        "Ask ground control to place it"
      </button>
      " "
      <small id="placement-price">{price_of(:placement, @is_third_star_at_stake)}</small>
    } else if placement.declined_label() is some(label) {
      <span class="declined">"The readings don't settle {label.name()} yet."</span>
    }
  </p>
}

// The trainer's first test is a worked example, which costs nothing.
fn is_explained(reading: Reading) -> Bool {
  is_example = game.mission.serial.model == :trainer and game.mission.readings.first() == reading
  is_example or game.mission.explained.has(reading.pair)
}

fn explanation(reading: Reading) -> Text {
  causes = deduction.causes_of(game.mission.hull(), reading.effect)
  verb = if causes.size == 1 { "must be" } else { "could be" }
  "{reading.pair.name()} {verb} nozzles {causes.map(in_words).join(", or ")}, either way round."
}

fn in_words(cause: Cause) -> Text {
  match cause {
    :both(one, other) => "{one + 1} and {other + 1}"
    :with_dead(one) => "{one + 1} and the dead one"
  }
}

fn advice() -> Text {
  tests = game.mission.readings.size
  if tests == 0 { return briefing(game.mission.serial.model) }
  if game.suspects == 1 {
    return "That’s all the data you need. Place the labels so that every test fits, and you’re go for docking."
  }

  if not game.mission.has_test_left() {
    return "{model_look.current.no_test_news} Find a diagram that fits every test, and we’ll cross our fingers down here."
  }

  if tests == 1 { return model_look.current.advice_after_one_test }
  "Look for two nozzles whose effects add up to each reading. If one nozzle matches all by itself, its partner may be the dead one."
}

table briefing(model: Model) -> Str {
  :trainer   => "Your labels have floated off, and one nozzle is dead. Flip two switches and fire. The dials show both nozzles added together, and the diagram shows what each does alone."
  :freighter => "This one was built around its cargo, so the two sides don’t match. Check the diagram before you spend any fuel."
  :prototype => "A slanted nozzle pushes two ways at once. Six tests are enough: fire one switch with three partners, and then do the same with the other four."
  :derelict  => "The figures have faded. A nozzle pushes 1 away from where it points, and spins by its lever arm: the squares between its line and the center. A slanted one acts as two straight ones."
  :lifeboat  => "Each pair has its own price here, and six are locked. Plan a survey: six open pairs that link the switches into two groups of four. Any survey finds the wiring, and par is the price of the cheapest."
}
