// The loop that moves the page on, a frame at a time.
import ./pointer
import ./session
import ./sound
import ./viewpoint

// `draw` is called in each frame, once everything has moved.
pub fn run(draw: fn()) {
  var last_frame = await Window.next_frame()
  loop {
    draw()
    now = await Window.next_frame()

    // A hidden tab gets no frames, so a long gap counts as a short one.
    session.advance(min(now - last_frame, 100.0) / 1000.0)
    last_frame = now
    sound.follow(session.world)
    if not pointer.is_down() { viewpoint.keep_in_view(session.world.tray.position.x) }
  }
}
