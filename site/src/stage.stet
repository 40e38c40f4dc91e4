// The canvases that the world is drawn on.
import browser
import ./fan_labels { FanLabels }
import ./picture/painter { Painter }
import ./picture/pen { fresh_pen, keep_painted }
import ./picture/scenery { draw_scenery }
import ./rules/dragging { Target, tapped_at, target_at }
import ./rules/fan { bands }
import ./rules/moves { Chore }
import ./rules/vector { Vector, xy }
import ./session
import ./sound
import ./viewpoint

live camera = viewpoint.camera

// The id of the pointer that's dragging. Any other is ignored until it lets go.
var holder: Int? = none
var hovered: Target? = none
var is_over_vessel = false

// A press on a basket or the sack. It's a tap if it's let go there, and otherwise it drags whatever
// it would have with no vessel in the way.
data Tap { chore: Chore, point: Vector }

var tap: Tap? = none

// How many pixels a press may miss by.
const slack_pixels = 12.0

live slack = slack_pixels / @camera.scale

fn point_of(event: PointerEvent) -> Vector { @camera.to_world(xy(event.x, event.y)) }

fn press(event: PointerEvent) {
  if event.button != 0 or @holder is not none { return }
  point = point_of(event)
  if tapped_at(session.world, point, @slack) is some(chore) {
    @holder = event.id
    @tap = Tap { chore, point }
  } else {
    grab(event.id, point)
  }
}

fn grab(pointer: Int, point: Vector) {
  target = target_at(session.world, point, @slack) else return
  @holder = pointer
  session.grab(target, point)
}

fn follow(event: PointerEvent) {
  point = point_of(event)
  if @holder != event.id {
    @hovered = target_at(session.world, point, @slack)
    @is_over_vessel = tapped_at(session.world, point, @slack) is not none
    return
  }

  if @tap?.point is some(start) {
    if (point - start).length() < @slack { return }
    (@tap, @holder) = (none, none)
    grab(event.id, start)
  }

  if @holder == event.id { session.drag_to(point) }
}

fn lift(pointer: Int) {
  if @holder == pointer and @tap?.chore is some(chore) { session.ask_for(chore) }
  release(pointer)
}

fn release(pointer: Int) {
  if @holder != pointer { return }
  (@tap, @holder) = (none, none)
  session.let_go()
}

// A button that's let go in another window may never be reported.
task release_on_blur {
  loop {
    await Window.wait_for(["blur"])
    if @holder is some(pointer) { release(pointer) }
  }
}

fn measure(element: HTMLElement) {
  box = element.get_bounding_client_rect()
  viewpoint.resize(xy(box.width, box.height))
}

fn follow_size(element: HTMLElement) {
  measure(element)
  ResizeObserver(_ => measure(element)).observe(element)
}

var scenery: HTMLCanvasElement? = none

task paint_scenery {
  run while @scenery is not none
  restart on @camera

  await keep_painted(@scenery else return, @camera, draw_scenery)
}

fn animate(canvas: HTMLCanvasElement) {
  var last_frame = await Window.next_frame()
  var painter = Painter(@camera.scale)
  loop {
    if painter.scale != @camera.scale or painter.is_wiped() { painter = Painter(@camera.scale) }
    if fresh_pen(canvas, @camera) is some(pen) { painter.draw(pen, session.world) }
    now = await Window.next_frame()

    // A hidden tab gets no frames, so a long gap counts as a short one.
    session.advance(min(now - last_frame, 100.0) / 1000.0)
    last_frame = now
    sound.follow(session.world)
    if @holder is none { viewpoint.keep_in_view(session.world.tray.position.x) }
  }
}

pub view Stage() {
  <div class="stage" on.mount={follow_size(element)}>
    <canvas aria-hidden="true" on.mount={@scenery = element}></canvas>
    <canvas
      id="floor"
      role="img"
      aria-label="A tray of grain, held over a threshing floor"
      class.holding={@holder is not none and @tap is none}
      class.can-grab={@hovered is not none}
      class.can-pick={@is_over_vessel or @hovered is some(:stone(_))}
      on.mount={await animate(element)}
      on.pointerdown={press(event)}
      on.pointermove={follow(event)}
      on.pointerup={lift(event.id)}
      on.pointercancel={release(event.id)}
    ></canvas>
    <FanLabels bands={bands(session.world)} camera={@camera} on.follow={viewpoint.step_back()}/>
  </div>
}
