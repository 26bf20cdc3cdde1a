// A puzzle in which the player works out how a capsule's thrusters are wired.
import icons { Icon }
import widgets/dialog
import widgets/toasts
import ./game
import ./hangar
import ./panels/diagram_panel { DiagramPanel }
import ./panels/flight_screen { FlightScreen }
import ./panels/hangar_dialog { HangarDialog }
import ./panels/log_panel { LogPanel }
import ./panels/test_panel { TestPanel }

view Page() {
  <div class="cockpit dark">
    <Masthead/>
    if game.flights is some((real, believed)) {
      <FlightScreen real={real} believed={believed}/>
    } else {
      <main class="workbench">
        <TestPanel/>
        <LogPanel/>
        <DiagramPanel/>
      </main>
    }
    if hangar.is_open { <HangarDialog/> }
    <dialog.ConfirmDialog/>
    <toasts.ToastList/>
  </div>
}

view Masthead() {
  <header class="masthead">
    <h1>"Eight Unlabeled Thrusters"</h1>
    <p class="serial">{game.mission.serial.title()}</p>
    <button class="ghost" aria-label="Share" on.click={hangar.share()}>
      <Icon name={icons.link}/><span class="wide-only">"Share"</span>
    </button>
    <button on.click={hangar.open()}>"New capsule"</button>
  </header>
}
