// A puzzle in which the player works out how a capsule's thrusters are wired.
import ./panels/diagram_panel { DiagramPanel }
import ./panels/log_panel { LogPanel }
import ./panels/test_panel { TestPanel }

view Page() {
  <div class="cockpit dark">
    <header class="masthead">
      <h1>"Eight Unlabeled Thrusters"</h1>
    </header>
    <main class="workbench">
      <TestPanel/>
      <LogPanel/>
      <DiagramPanel/>
    </main>
  </div>
}
