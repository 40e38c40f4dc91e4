// The marks along the front of the floor that show how the fan is graded.
import ./picture/camera { Camera, marks_pixels }
import ./rules/fan { Band, spread_out }
import ./rules/vector { xy }

const label_pixels = 84.0
const button_pixels = 110.0

fn across(camera: Camera, x: F64) -> F64 { camera.to_screen(xy(x, 0.0)).x }

// In a close-up, an arrow points to a band that's out of the picture.
fn signpost(band: Band, camera: Camera) -> Text? {
  if across(camera, band.to) < 0.0 { return "← {band.label()}" }
  if across(camera, band.from) > camera.size.x { "{band.label()} →" } else { none }
}

// `on.follow` is called when a label that has an arrow is pressed.
pub view FanLabels(bands: List<Band>, camera: Camera, on.follow) {
  live in_order = bands.sorted_by(band => band.middle())
  live middles = @in_order.map(band => across(camera, band.middle()))
  live has_button = bands.any(band => signpost(band, camera) is not none)
  live width = min(
    if @has_button { button_pixels } else { label_pixels },
    camera.size.x / F64(max(bands.size, 1)),
  )
  live spots = spread_out(@middles, @width, camera.size.x)

  // The list keeps the focus when its button goes.
  <ul id="fan" aria-label="On the ground" tabindex="-1" style.height="{marks_pixels}px">
    for index, band in @in_order key band.kind {
      <li class="kind-{band.kind.name}">
        <i
          style.left="{across(camera, band.from)}px"
          style.width="{(band.to - band.from) * camera.scale}px"
          style.bottom="{24 + 3 * index}px"
        ></i>
        <span style.left="{@spots[index]}px">
          if signpost(band, camera) is some(words) {
            <button
              title="Show the whole floor"
              style.width="{@width - 6.0}px"
              on.click={on.follow()}
            >
              {words}
            </button>
          } else {
            {band.label()}
          }
        </span>
      </li>
    }
  </ul>
}
