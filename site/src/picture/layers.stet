// Which pieces are drawn in the tray, and which behind it.
import ../rules/body { Place }
import ../rules/tray { rim }
import ../rules/world { World }

// The place whose pieces this one is drawn with. Those of the ground and the air go behind the
// tray, so below its rim it shows only what it counts, and a stone that's on its way up and out.
pub fn layer_of(world: World, index: Int) -> Place {
  body = world.bodies[index]
  if body.place != :air { return body.place }
  is_thrown = world.fingers == index and body.velocity.y > 0.0
  if is_thrown or world.tray.locate(body.position).y > rim.y { :tray } else { :air }
}
