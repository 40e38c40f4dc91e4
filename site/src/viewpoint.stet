// Whether the page shows the whole floor or a close-up of the tray, and the camera for that.
import ./picture/camera { close_up, whole_floor }
import ./rules/tray { home }
import ./rules/vector { Vector, xy }

// On a screen that's narrower than this, the whole floor would make the pieces too small to see.
const narrow_pixels = 640.0

var size = xy(1.0, 1.0)
var wants_close_up: Bool? = none
var focus_x = home.x

pub live is_close = @wants_close_up else (@size.x < narrow_pixels)
pub live camera = if @is_close { close_up(@size, @focus_x) } else { whole_floor(@size) }

pub fn resize(pixels: Vector) { @size = pixels }
pub fn toggle() { @wants_close_up = not @is_close }
pub fn step_back() { @wants_close_up = false }

// The close-up only moves once the tray has been carried well away from its middle.
pub fn keep_in_view(tray_x: F64) {
  if (tray_x - @focus_x).abs() > 90.0 { @focus_x = tray_x }
}
