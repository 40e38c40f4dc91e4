// The harvest that the browser keeps between visits.
import ./notices
import ./rules/kept { Kept, reopen }

const harvest_key = "harvest"

// What was kept when the page opened.
pub var found = Storage.get(:local, harvest_key).map(text => reopen(text)) else none

task report_unreadable {
  if @found is none and Storage.get(:local, harvest_key) is not none { notices.give(:unreadable) }
}

// If the browser refuses, the page plays on, and any older harvest stays.
pub fn keep(kept: Kept) { _ = Storage.set(:local, harvest_key, kept.written()) }

// A browser with no room for a new harvest mustn't bring back the old one.
pub fn forget() { _ = Storage.set(:local, harvest_key, none) }
