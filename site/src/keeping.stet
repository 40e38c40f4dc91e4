// Keeping this tab's harvest between visits. The session says what has happened here, and this is
// its only way to the browser's storage.
import page
import ./notices
import ./rules/snapshot { Snapshot, reopen }
import ./rules/work { Work }
import ./shared_storage { SharedStorage }

var storage = SharedStorage(page.uuid())

// What was kept when the page opened.
pub var found = @storage.read().map(text => reopen(text)) else none

task report_unreadable {
  if @found is none and @storage.read() is not none { notices.give(:unreadable) }
}

// Whether the harvest has changed since it was last kept. A new one is kept from the start.
pub var has_changed = @found is none

// A change needn't be work, as when grain is still falling.
pub fn note_change() { @has_changed = true }

pub fn keep(snapshot: Snapshot) {
  @storage.keep(snapshot.written(), snapshot.world.is_at_rest())
  @has_changed = false
}

// Work makes this the tab whose harvest is kept. A chore is logged as it's pressed, and then it's
// confirmed if it begins, or withdrawn if it's refused.
pub fn log_work() -> Work { @storage.log_work() }
pub fn confirm(work: Work) { shared_storage.confirm(work) }
pub fn withdraw(work: Work) { shared_storage.withdraw(work) }

// This is for work that can't be refused.
pub fn note_work() {
  note_change()
  confirm(log_work())
}

pub fn note_new_harvest() {
  shared_storage.forget()
  note_work()
}
