// The canvases that the world is drawn on.
import browser
import ./picture/camera { whole_floor }
import ./picture/painter { Painter }
import ./picture/pen { fresh_pen }
import ./picture/scenery { draw_scenery }
import ./rules/vector { xy }
import ./session

var size = xy(1.0, 1.0)
live camera = whole_floor(@size)

fn measure(element: HTMLElement) {
  box = element.get_bounding_client_rect()
  @size = xy(box.width, box.height)
}

fn follow_size(element: HTMLElement) {
  measure(element)
  ResizeObserver(_ => measure(element)).observe(element)
}

fn paint_scenery(canvas: HTMLCanvasElement) {
  loop {
    painted = @camera
    if fresh_pen(canvas, painted) is some(pen) { draw_scenery(pen) }
    await until @camera != painted
  }
}

fn animate(canvas: HTMLCanvasElement) {
  var last_frame = await Window.next_frame()
  var painter = Painter(@camera.scale)
  loop {
    if painter.scale != @camera.scale { painter = Painter(@camera.scale) }
    if fresh_pen(canvas, @camera) is some(pen) { painter.draw(pen, session.world) }
    now = await Window.next_frame()

    // A hidden tab gets no frames, so a long gap counts as a short one.
    session.advance(min(now - last_frame, 100.0) / 1000.0)
    last_frame = now
  }
}

pub view Stage() {
  <div class="stage" on.mount={follow_size(element)}>
    <canvas aria-hidden="true" on.mount={await paint_scenery(element)}></canvas>
    <canvas
      id="floor"
      role="img"
      aria-label="A tray of grain, held over a threshing floor"
      on.mount={await animate(element)}
    ></canvas>
  </div>
}
