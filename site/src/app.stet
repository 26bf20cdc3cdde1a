// A puzzle in which the player works out how a capsule's thrusters are wired.
import icons { Icon }
import widgets/dialog
import widgets/toasts
import ./game
import ./hangar
import ./keys
import ./panels/diagram_panel { DiagramPanel }
import ./panels/flight_screen { FlightScreen }
import ./panels/hangar_dialog { HangarDialog }
import ./panels/how_to_play { HowToPlay }
import ./panels/log_panel { LogPanel }
import ./panels/test_panel { TestPanel }
import ./rules/mission { Mission }
import ./sound

// A mission is replaced only if there's no work in it, or the player has agreed to lose that.
claim before game.start {
  Mission.is_under_way returned false or dialog.confirm returned true
}

var shows_how_to_play = false

view Page() {
  <div class="cockpit dark" on.keydown={keys.press(event)}>
    <Masthead/>
    if game.flights is some((real, believed)) {
      <FlightScreen real={real} believed={believed}/>
    } else {
      <main class="workbench">
        <TestPanel/>
        <LogPanel/>
        <DiagramPanel/>
      </main>
    }
    if hangar.is_open { <HangarDialog/> }
    if @shows_how_to_play { <HowToPlay on.close={@shows_how_to_play = false}/> }
    <dialog.ConfirmDialog/>
    <toasts.ToastList/>
  </div>
}

view Masthead() {
  <header class="masthead">
    <h1>"Eight Unlabeled Thrusters"</h1>
    <p class="serial">
      {game.mission.serial.title()}
      if game.mission.star_limit < 3 {
        <small>
          " Played before: {game.mission.star_limit.with_noun("star", "stars")} at most"
        </small>
      }
    </p>
    <button
      class="ghost icon"
      aria-label={if sound.is_on { "Mute" } else { "Unmute" }}
      on.click={sound.toggle()}
    >
      <Icon name={if sound.is_on { icons.volume_2 } else { icons.volume_x }}/>
    </button>
    <button class="ghost" aria-label="How to play" on.click={@shows_how_to_play = true}>
      <Icon name={icons.book_open}/><span class="wide-only">"How to play"</span>
    </button>
    <button class="ghost" aria-label="Share" on.click={hangar.share()}>
      <Icon name={icons.link}/><span class="wide-only">"Share"</span>
    </button>
    <button on.click={hangar.open()}>"New capsule"</button>
  </header>
}
