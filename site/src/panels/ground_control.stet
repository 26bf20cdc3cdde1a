// Advice from the ground, which knows no more than the player does.
import icons { Icon }
import ../bench
import ../game
import ../rules/capsule { Reading }
import ../rules/deduction { Cause }
import ../rules/shipyard { Model }
import ./model_look

pub view GroundControl() {
  <div class="radio">
    <h3><Icon name={icons.radio_tower}/>"Ground control"</h3>
    <p class="hint" role="status">
      if bench.shown is some(reading) and is_explained(reading) { {explanation(reading)} }
    </p>
    <p class="advice">{advice()}</p>
    if bench.shown is some(reading) and not is_explained(reading) {
      <button class="small" on.click={game.ask_to_explain(reading.pair)}>
        "Explain {reading.pair.name()}"
      </button>
      <small>{price_of_help("Asking")}</small>
    }
  </div>
}

// The subject begins the sentence that names the price.
pub fn price_of_help(subject: Str) -> Text {
  if game.mission.is_third_star_in_reach() {
    "{subject} costs the third star."
  } else {
    "It costs no star now."
  }
}

// The trainer's first test is a worked example, which costs nothing.
fn is_explained(reading: Reading) -> Bool {
  is_example = game.mission.serial.model == :trainer and game.mission.readings.first() == reading
  is_example or game.mission.explained.has(reading.pair)
}

fn explanation(reading: Reading) -> Text {
  causes = deduction.causes_of(game.mission.hull(), reading.effect)
  verb = if causes.size == 1 { "must be" } else { "could be" }
  "{reading.pair.name()} {verb} nozzles {causes.map(in_words).join(", or ")}, either way round."
}

fn in_words(cause: Cause) -> Text {
  match cause {
    :both(one, other) => "{one + 1} and {other + 1}"
    :with_dead(one) => "{one + 1} and the dead one"
  }
}

fn advice() -> Text {
  tests = game.mission.readings.size
  if tests == 0 { return briefing(game.mission.serial.model) }
  if game.suspects == 1 {
    return "That’s all the data you need. Place the labels so that every test fits, and you’re go for docking."
  }

  if not game.mission.has_test_left() {
    return "{model_look.current.no_test_news} Find a diagram that fits every test, and we’ll cross our fingers down here."
  }

  if tests == 1 { return model_look.current.advice_after_one_test }
  "Look for two nozzles whose effects add up to each reading. If one nozzle matches all by itself, its partner may be the dead one."
}

table briefing(model: Model) -> Str {
  :trainer   => "Your labels have floated off, and one nozzle is dead. Flip two switches and fire. The dials show both nozzles added together, and the diagram shows what each does alone."
  :freighter => "This one was built around its cargo, so the two sides don’t match. Check the diagram before you spend any fuel."
  :prototype => "A slanted nozzle pushes two ways at once. Six tests are enough: fire one switch with three partners, and then do the same with the other four."
  :derelict  => "The figures have faded. A nozzle pushes 1 away from where it points, and spins by its lever arm: the squares between its line and the center. A slanted one acts as two straight ones."
  :lifeboat  => "Each pair has its own price here, and six are locked. Plan a survey: six open pairs that link the switches into two groups of four. Any survey finds the wiring, and par is the price of the cheapest."
}
