// A puzzle in which the player works out how a capsule's thrusters are wired.
import ./game
import ./panels/diagram_panel { DiagramPanel }
import ./panels/flight_screen { FlightScreen }
import ./panels/log_panel { LogPanel }
import ./panels/test_panel { TestPanel }

view Page() {
  <div class="cockpit dark">
    <header class="masthead">
      <h1>"Eight Unlabeled Thrusters"</h1>
    </header>
    if game.flights is some((real, believed)) {
      <FlightScreen real={real} believed={believed}/>
    } else {
      <main class="workbench">
        <TestPanel/>
        <LogPanel/>
        <DiagramPanel/>
      </main>
    }
  </div>
}
