// The canvases that the world is drawn on.
import browser
import ./fan_labels { FanLabels }
import ./frames
import ./picture/painter { Painter }
import ./picture/pen { fresh_pen, keep_painted }
import ./picture/scenery { draw_scenery }
import ./pointer
import ./rules/fan { bands }
import ./rules/vector { xy }
import ./session
import ./viewpoint

live camera = viewpoint.camera

fn measure(element: HTMLElement) {
  box = element.get_bounding_client_rect()
  viewpoint.resize(xy(box.width, box.height))
}

fn follow_size(element: HTMLElement) {
  measure(element)
  ResizeObserver(_ => measure(element)).observe(element)
}

var scenery: HTMLCanvasElement? = none

task paint_scenery {
  run while @scenery is not none
  restart on @camera

  await keep_painted(@scenery else return, @camera, draw_scenery)
}

fn paint_floor(canvas: HTMLCanvasElement) {
  var painter: Painter? = none
  await frames.run(() => {
    if painter?.scale != @camera.scale or painter?.is_wiped() == true {
      painter = Painter(@camera.scale)
    }

    if fresh_pen(canvas, @camera) is some(pen) { painter?.draw(pen, session.world) }
  })
}

pub view Stage() {
  <div class="stage" on.mount={follow_size(element)}>
    <canvas aria-hidden="true" on.mount={@scenery = element}></canvas>
    <canvas
      id="floor"
      role="img"
      aria-label="A tray of grain, held over a threshing floor"
      class="cursor-{pointer.cursor.name}"
      on.mount={await paint_floor(element)}
      on.pointerdown={pointer.press(event)}
      on.pointermove={pointer.follow(event)}
      on.pointerup={pointer.lift(event)}
      on.pointercancel={pointer.release(event.id)}
    ></canvas>
    <FanLabels bands={bands(session.world)} camera={@camera} on.follow={viewpoint.step_back()}/>
  </div>
}
