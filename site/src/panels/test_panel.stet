// The camera, the instruments, the switches and the fuel.
import ../art/gauges { Gauges }
import ../art/picture { Picture }
import ../art/tracking { Tracking }
import ../bench
import ../game
import ../rules/effect { Effect, Instrument }
import ../rules/mission { test_cost }
import ../rules/wiring { Switch }
import ./figures { Figure }

live shown = bench.shown?.effect else Effect {}

pub view TestPanel() {
  <section class="panel" aria-label="Tests">
    <h2>"Fire two switches"</h2>
    <Camera/>
    <Instruments/>
    <Switches/>
    <Fuel/>
    <FireButton/>
  </section>
}

view Camera() {
  live drawing = Tracking { hull: game.mission.hull(), shown: @shown, seconds: bench.seconds }

  <figure class="camera">
    <Picture scene={:tracking(@drawing)} label="The capsule, drifting above the Earth" id="camera"/>
    <figcaption>
      if bench.shown is some(reading) {
        "Drift after {reading.pair.name()}"
      } else {
        "The labels have floated off. Which switch fires which nozzle?"
      }
    </figcaption>
  </figure>
}

view Instruments() {
  <div class="instruments">
    <Picture
      scene={:gauges(Gauges { shown: @shown, seconds: bench.seconds })}
      label="Three dials"
      id="gauges"
    />
    <dl class="readouts">
      for instrument in Instrument.all {
        <div>
          <dt>{instrument.title}</dt>
          <dd><Figure instrument={instrument} amount={@shown.on(instrument)}/></dd>
        </div>
      }
    </dl>
    <p class="sr-only" role="status">
      if bench.shown is some(reading) {
        "{reading.pair.name()}: {figures.in_words(reading.effect)}"
      }
    </p>
  </div>
}

view Switches() {
  <div class="switches" role="group" aria-label="Switches">
    for switch in Switch.all {
      <button
        class="plain toggle"
        aria-label="Switch {switch.letter}"
        aria-pressed={bench.armed.has(switch)}
        on.click={bench.flip(switch)}
      >
        <span class="slot"><span class="lever"></span></span>
        {switch.letter}
      </button>
    }
  </div>
}

view Fuel() {
  live fuel = game.mission.fuel

  <div class="fuel">
    <p>"Fuel: {@fuel} units"</p>
    <div class="tank">
      for unit in 0..game.mission.tank() { <span class.full={unit < @fuel}></span> }
    </div>
    <p>"{(@fuel / test_cost).with_noun("test", "tests")} left"</p>
  </div>
}

// What the big button says, and whether it can be pressed.
fn offer() -> (Text, Bool) {
  pair = bench.armed_pair else {
    if game.mission.fuel < test_cost { return ("Out of fuel", false) }
    return (if bench.armed.is_empty() { "Flip two switches" } else { "Flip one more" }, false)
  }

  match game.mission.refusal(pair) {
    none => ("Fire {pair.name()} ({test_cost} units)", true)
    some(:already_tested) => ("Replay {pair.name()} (free)", true)
    else => ("Out of fuel", false)
  }
}

view FireButton() {
  (words, is_ready) = offer()

  <button class="primary big" disabled={not is_ready} on.click={bench.fire()}>{words}</button>
}
