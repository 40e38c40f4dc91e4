// The harvest that the browser keeps between visits.
import page
import ./shared_storage { SharedStorage }
import ./notices
import ./rules/snapshot { Snapshot, reopen }
import ./rules/work { Work }

var this_tab = SharedStorage(page.uuid())

// What was kept when the page opened.
pub var found = @this_tab.read().map(text => reopen(text)) else none

task report_unreadable {
  if @found is none and @this_tab.read() is not none { notices.give(:unreadable) }
}

pub fn log_work() -> Work { @this_tab.log_work() }

pub fn keep(snapshot: Snapshot) {
  @this_tab.keep(snapshot.written(), snapshot.world.is_at_rest())
}
