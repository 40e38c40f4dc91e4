// The small buttons by the title.
import icons { Icon }
import widgets/dialog
import ./session
import ./sound
import ./viewpoint

action start_over() {
  skip if running

  if session.has_progress_to_lose {
    detail = "The sack, the tray and everything on the ground will be cleared away."
    if not await dialog.confirm("Start a new harvest?", detail: detail, accept: "Start over") {
      return
    }
  }

  session.start_over()
}

pub view Toolbar(on.count, on.about) {
  <div class="toolbar">
    <Tool label="Close up" aria-pressed={viewpoint.is_close} on.click={viewpoint.toggle()}>
      <Icon name={icons.zoom_in}/>
    </Tool>
    <Tool label="Sound" aria-pressed={sound.is_on} on.click={sound.toggle()}>
      <Icon name={if sound.is_on { icons.volume_2 } else { icons.volume_x }}/>
    </Tool>
    <Tool label="Count" on.click={on.count()}><Icon name={icons.tally_5}/></Tool>
    <Tool label="New harvest" on.click={start_over()}><Icon name={icons.rotate_ccw}/></Tool>
    <Tool label="About" on.click={on.about()}><Icon name={icons.info}/></Tool>
  </div>
}

// A narrow screen shows just the icon.
view Tool(label: Str, children: view(), ...button) {
  <button aria-label={label} ...>children() <span>{label}</span></button>
}
