// The small buttons by the title.
import icons { Icon }
import widgets/dialog
import ./session

action start_over() {
  skip if running

  if session.has_work_to_lose {
    detail = "This tray and everything on the ground will be cleared away."
    if not await dialog.confirm("Start a new tray?", detail: detail, accept: "Start over") {
      return
    }
  }

  session.start_over()
}

pub view Toolbar(on.count) {
  <div class="toolbar">
    <button on.click={on.count()}><Icon name={icons.tally_5}/><span>"Count"</span></button>
    <button on.click={start_over()}><Icon name={icons.rotate_ccw}/><span>"New tray"</span></button>
  </div>
}
