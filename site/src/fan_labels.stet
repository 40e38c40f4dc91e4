// The marks along the front of the floor that show how the fan is graded.
import ./picture/camera { Camera }
import ./rules/fan { Band, spread_out }
import ./rules/vector { xy }

const label_pixels = 72.0

fn across(camera: Camera, x: F64) -> F64 { camera.to_screen(xy(x, 0.0)).x }

fn is_in_view(band: Band, camera: Camera) -> Bool {
  across(camera, band.to) >= 0.0 and across(camera, band.from) <= camera.size.x
}

pub view FanLabels(bands: List<Band>, camera: Camera) {
  live in_view = bands.filter(band => is_in_view(band, camera)).sorted_by(band => band.middle())
  live middles = @in_view.map(band => across(camera, band.middle()))
  live spots = spread_out(@middles, label_pixels, camera.size.x)

  <ul id="fan" aria-label="On the ground">
    for index, band in @in_view key band.kind {
      <li class="kind-{band.kind.name}">
        <i
          style.left="{across(camera, band.from)}px"
          style.width="{(band.to - band.from) * camera.scale}px"
          style.bottom="{24 + 3 * index}px"
        ></i>
        <span style.left="{@spots[index]}px">{band.label()}</span>
      </li>
    }
  </ul>
}
