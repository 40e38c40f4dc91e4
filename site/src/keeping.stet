// The harvest that the browser keeps between visits.
import page
import ./notices
import ./rules/kept { Kept, reopen }

const harvest_key = "harvest"

// This gets a new mark whenever any tab is worked on.
const turn_key = "harvest.turn"

// What was kept when the page opened.
pub var found = Storage.get(:local, harvest_key).map(text => reopen(text)) else none

// The mark as it was when this tab opened, or was last worked on.
var turn = Storage.get(:local, turn_key)

task report_unreadable {
  if @found is none and Storage.get(:local, harvest_key) is not none { notices.give(:unreadable) }
}

// It's only a few bytes, so a chore can begin with it.
pub fn take_turn() {
  _ = Storage.set(:local, turn_key, page.uuid())
  @turn = Storage.get(:local, turn_key)
}

// A tab whose grain is only now coming down gives way to one that has been worked on since. If the
// browser refuses, the page plays on, and any older harvest stays.
pub fn keep(kept: Kept) {
  if Storage.get(:local, turn_key) != @turn { return }
  _ = Storage.set(:local, harvest_key, kept.written())
}

// A browser with no room for a new harvest mustn't bring back the old one.
pub fn forget() { _ = Storage.set(:local, harvest_key, none) }
