// The harvest that the browser keeps between visits.
import page
import ./keeper { Keeper }
import ./notices
import ./rules/kept { Kept, reopen }
import ./rules/turns { Turn }

var this_tab = Keeper(page.uuid())

// What was kept when the page opened.
pub var found = @this_tab.read().map(text => reopen(text)) else none

task report_unreadable {
  if @found is none and @this_tab.read() is not none { notices.give(:unreadable) }
}

pub fn take_turn() -> Turn { @this_tab.take_turn() }

pub fn keep(kept: Kept) { @this_tab.keep(kept.written(), kept.world.is_at_rest()) }
