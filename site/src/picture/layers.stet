// Which pieces are drawn in the tray, and which behind it.
import ../rules/body { Place }
import ../rules/tray { rim }
import ../rules/world { World }

// The place whose pieces this one is drawn with. Those of the ground and the air go behind the
// tray. A piece that falls past the rim goes there. Any other in the air is drawn with the heap.
pub fn layer_of(world: World, index: Int) -> Place {
  body = world.bodies[index]
  is_in_front =
    body.place == :air and (body.velocity.y > 0.0 or world.tray.locate(body.position).y > rim.y)
  if is_in_front { :tray } else { body.place }
}
