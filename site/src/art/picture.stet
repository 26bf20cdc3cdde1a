// A canvas that shows a plain value, and is painted again only when that value changes.
import browser
import ./approach { Approach }
import ./blueprint { Blueprint }
import ./draw { Pen }
import ./gauges { Gauges }
import ./tracking { Tracking }

// Each canvas has twice as many pixels across as its drawing has units, for sharp screens.
const sharpness = 2.0

pub type Scene = blueprint(Blueprint) | gauges(Gauges) | tracking(Tracking) | approach(Approach)

fn Scene.size(self) -> (F64, F64) {
  match self {
    :blueprint(_) => (blueprint.width, blueprint.height)
    :gauges(_) => (gauges.width, gauges.height)
    :tracking(_) => (tracking.width, tracking.height)
    :approach(_) => (approach.width, approach.height)
  }
}

fn Scene.paint(self, pen: Pen) {
  (width, height) = @size()
  pen.set_transform(sharpness, 0, 0, sharpness, 0, 0)
  pen.clear_rect(0, 0, width, height)
  pen.line_join = :round
  match self {
    :blueprint(drawing) => drawing.paint(pen)
    :gauges(drawing) => drawing.paint(pen)
    :tracking(drawing) => drawing.paint(pen)
    :approach(drawing) => drawing.paint(pen)
  }
}

pub view Picture(scene: Scene, label: Str, ...canvas) {
  var pen: Pen? = none

  task repaint {
    run while @pen is not none
    restart on scene

    if @pen is some(pen) { scene.paint(pen) }
  }

  <canvas
    width={scene.size().0 * sharpness}
    height={scene.size().1 * sharpness}
    role="img"
    aria-label={label}
    on.mount={@pen = element.get_context("2d")}
    ...
  ></canvas>
}
