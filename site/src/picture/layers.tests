import ../rules/playing { hold }
import ../rules/tray { home }
import ../rules/vector { xy }
import ./pieces { drawn_at }

test "grain that bounces up behind a lowered tray isn't drawn in it" {
  var world = World(1), bounces = 0

  // The tray dodges a high toss, and comes back low over the spot where the grain lands.
  hold(edit world, :tray(xy(home.x, 380.0)), 0.8)
  hold(edit world, :tray(xy(900.0, 45.0)), 1.0)
  for _ in 0..200 {
    world.tick(:tray(xy(home.x, 45.0)), 0)
    for index, body in world.bodies {
      at = world.tray.locate(drawn_at(body))
      if body.place == :air and body.position.y < 45.0 and at.x.abs() < 95.0 and at.y > 0.0 {
        expect layer_of(world, index) == :air
        if body.velocity.y > 0.0 { bounces += 1 }
      }
    }
  }

  expect bounces > 0
}
