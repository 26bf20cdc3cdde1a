// A canvas that shows a plain value, and is painted again only when that or its size changes.
import browser
import ./approach { Approach }
import ./blueprint { Blueprint }
import ./gauges { Gauges }
import ./tracking { Tracking }

pub type Scene = blueprint(Blueprint) | gauges(Gauges) | tracking(Tracking) | approach(Approach)

fn Scene.size(self) -> (F64, F64) {
  match self {
    :blueprint(_) => (blueprint.width, blueprint.height)
    :gauges(_) => (gauges.width, gauges.height)
    :tracking(_) => (tracking.width, tracking.height)
    :approach(_) => (approach.width, approach.height)
  }
}

// A drawing has its own units, and the canvas gets a pixel for each of the screen's.
fn Scene.paint(self, canvas: HTMLCanvasElement) {
  pen = canvas.get_context("2d") else return
  (width, height) = @size()
  scale = F64(canvas.client_width) * window.device_pixel_ratio / width
  across = (width * scale).round().to_int_clamped()
  down = (height * scale).round().to_int_clamped()
  if canvas.width != across or canvas.height != down {
    canvas.width = across
    canvas.height = down
  }

  pen.set_transform(scale, 0, 0, scale, 0, 0)
  pen.clear_rect(0, 0, width, height)
  pen.line_join = :round
  match self {
    :blueprint(drawing) => drawing.paint(pen)
    :gauges(drawing) => drawing.paint(pen)
    :tracking(drawing) => drawing.paint(pen)
    :approach(drawing) => drawing.paint(pen)
  }
}

pub view Picture(scene: Scene, label: Str, ...canvas) {
  var surface: HTMLCanvasElement? = none
  var shown_width = 0

  fn watch(element: HTMLCanvasElement) {
    @surface = element
    ResizeObserver(_ => @shown_width = element.client_width).observe(element)
  }

  task repaint {
    run while @surface is not none
    restart on scene, @shown_width

    if @surface is some(surface) { scene.paint(surface) }
  }

  <canvas
    style.aspect-ratio="{scene.size().0} / {scene.size().1}"
    role="img"
    aria-label={label}
    on.mount={watch(element)}
    ...
  ></canvas>
}
