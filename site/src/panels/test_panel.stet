// The camera, the instruments, the switches and the fuel.
import ../art/gauges { Gauges }
import ../art/picture { Picture }
import ../art/tracking { Tracking }
import ../bench
import ../game
import ../rules/effect { Effect, Instrument }
import ../rules/wiring { Switch }
import ./figures { Figure }
import ./model_look
import ./price_chart { PriceChart }

live shown = bench.shown?.effect else Effect {}

pub view TestPanel() {
  <section class="panel" aria-label="Tests">
    <h2>"Fire two switches"</h2>
    if model_look.current.camera == :above_dials { <Camera/> }
    <Instruments/>
    if model_look.current.camera == :in_chart { <PriceChart><Camera/></PriceChart> }
    <Switches/>
    <Fuel/>
    <FireButton/>
  </section>
}

view Camera() {
  live drawing = Tracking { hull: game.mission.hull(), shown: @shown, seconds: bench.seconds }

  <figure class="camera">
    <Picture scene={:tracking(@drawing)} label="The capsule, drifting above the Earth" id="camera"/>
    <figcaption>
      if bench.shown is some(reading) {
        "Drift after {reading.pair.name()}"
      } else {
        {model_look.current.caption_before_tests}
      }
    </figcaption>
  </figure>
}

view Instruments() {
  <div class="instruments">
    <Picture
      scene={:gauges(Gauges { shown: @shown, seconds: bench.seconds })}
      label="Three dials"
      id="gauges"
    />
    <dl class="readouts">
      for instrument in Instrument.all {
        <div>
          <dt>{instrument.title}</dt>
          <dd><Figure instrument={instrument} amount={@shown.on(instrument)}/></dd>
        </div>
      }
    </dl>
    <p class="sr-only" role="status">
      if bench.shown is some(reading) {
        "{reading.pair.name()}: {figures.in_words(reading.effect)}"
      }
    </p>
  </div>
}

view Switches() {
  <div class="switches" role="group" aria-label="Switches">
    for switch in Switch.all {
      <button
        class="plain toggle"
        aria-label="Switch {switch.letter}"
        aria-pressed={bench.armed.has(switch)}
        on.click={bench.flip(switch)}
      >
        <span class="slot"><span class="lever"></span></span>
        {switch.letter}
      </button>
    }
  </div>
}

fn units(amount: Int) -> Text { amount.with_noun("unit", "units") }

view Fuel() {
  live fuel = game.mission.fuel

  <div class="fuel">
    <p>"Fuel: {units(@fuel)}"</p>
    <div class="tank" class.in-pairs={model_look.current.groups_fuel_in_twos}>
      for unit in 0..game.mission.tank() { <span class.full={unit < @fuel}></span> }
    </div>
    <p>{model_look.current.fuel_note}</p>
  </div>
}

// What the big button says, and whether it can be pressed.
fn fire_button_state() -> (Text, Bool) {
  look = model_look.current
  pair = bench.armed_pair else {
    if not game.mission.has_test_left() { return (look.no_test_button, false) }
    return (if bench.armed.is_empty() { "Flip two switches" } else { "Flip one more" }, false)
  }

  price = game.mission.price_of(pair) else return ("{pair.name()} is locked", false)
  match game.mission.refusal(pair) {
    none => ("Fire {pair.name()} ({units(price)})", true)
    some(:already_tested) => ("Replay {pair.name()} (free)", true)
    some(:out_of_fuel) if look.names_dear_pair =>
      ("{pair.name()} is too dear ({units(price)})", false)
    else => ("Out of fuel", false)
  }
}

view FireButton() {
  (words, is_ready) = fire_button_state()

  <button class="primary big" disabled={not is_ready} on.click={bench.fire()}>{words}</button>
}
