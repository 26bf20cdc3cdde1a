// The autopilot's flight, with its list of burns.
import ../art/approach { Approach }
import ../art/picture { Picture }
import ../rules/autopilot { Burn }
import ../rules/flight { Flight, ticks_a_second }
import ../sound
import ./debrief { Debrief }

pub view FlightScreen(real: Flight, believed: Flight) {
  var seconds = 0.0
  live tick = (@seconds * F64(ticks_a_second)).to_int_clamped(0, real.end())
  live is_flying = @tick < real.end()
  live burning = real.burning_at(@tick)

  // On a phone, the button that starts the flight is far down the page.
  task come_into_view { Window.scroll_into_view("approach") }

  task sound_burns {
    restart on @burning

    if @burning is not none { sound.hiss(1.4) }
  }

  task sound_contact {
    run while @tick >= real.cutoff()

    match real.outcome {
      :docked => sound.fanfare()
      :crashed(_, _) => sound.crunch()
      :adrift => return
    }
  }

  task play {
    run while @is_flying

    var last_frame = await Window.next_frame()
    loop {
      now = await Window.next_frame()

      // A hidden tab gets no frames, and its player shouldn't miss the flight.
      @seconds += min(now - last_frame, 500.0) / 1000.0
      last_frame = now
    }
  }

  <main class="flight">
    <figure class="camera">
      <Picture
        scene={:approach(Approach { real, believed, tick: @tick })}
        label="The capsule’s flight toward the station"
        id="approach"
      />
      <figcaption>"In green: where the autopilot thinks it is"</figcaption>
    </figure>
    <section class="panel" aria-label="Autopilot" tabindex="-1">
      <h2>"Autopilot"</h2>
      <ol class="burns">
        for burn in real.burns key burn.maneuver {
          <BurnRow burn={burn} flown={real} tick={@tick}/>
        }
      </ol>
      if @is_flying {
        <p class="muted">"Hands off. It has no sensors, and is flying by your diagram alone."</p>
        <button on.click={@seconds = F64.infinity()}>"Skip to the end"</button>
      } else {
        <Debrief outcome={real.outcome}/>
        <button class="ghost small" on.click={@seconds = 0.0}>"Watch again"</button>
      }
    </section>
  </main>
}

view BurnRow(burn: Burn, flown: Flight, tick: Int) {
  <li class.burning={flown.burning_at(tick) == burn}>
    <span>"{burn.maneuver.title} "</span>
    <b>"{burn.switches().map(switch => switch.letter).join(" ")} "</b>
    if not flown.has_begun(burn, tick) {
      <span class="result">"–"</span>
    } else if burn.works_on(flown.capsule) {
      <span class="result good">"as planned"</span>
    } else {
      <span class="result bad">"misfired"</span>
    }
  </li>
}
