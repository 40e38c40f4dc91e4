// The canvases that the world is drawn on.
import browser
import ./picture/camera { whole_floor }
import ./picture/pen { fresh_pen }
import ./picture/scenery { draw_scenery }
import ./rules/vector { xy }

var size = xy(1.0, 1.0)
live camera = whole_floor(@size)

fn measure(element: HTMLElement) {
  box = element.get_bounding_client_rect()
  @size = xy(box.width, box.height)
}

fn follow_size(element: HTMLElement) {
  measure(element)
  ResizeObserver(_ => measure(element)).observe(element)
}

fn paint_scenery(canvas: HTMLCanvasElement) {
  loop {
    painted = @camera
    if fresh_pen(canvas, painted) is some(pen) { draw_scenery(pen) }
    await until @camera != painted
  }
}

pub view Stage() {
  <div class="stage" on.mount={follow_size(element)}>
    <canvas aria-hidden="true" on.mount={await paint_scenery(element)}></canvas>
  </div>
}
