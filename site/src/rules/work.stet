// The order in which tabs were worked on, which decides whose harvest is kept.

// One piece of work in one tab. Later work has a higher number. A chore is work from when it's
// pressed, but that isn't sure until it begins, since it may yet be refused.
pub data Work { number: Int, tab: Text, is_sure: Bool = false }

pub type Standing =
  // It was worked on last, whatever becomes of the chores that are waiting.
  | last
  // That depends on whether a chore is refused.
  | undecided
  // Another tab has been worked on since, or this one never was.
  | behind

// Another tab's work takes a moment to show in `log`, so the time orders pieces that are close.
pub fn next_work(log: [Work], tab: Str, milliseconds: Int) -> Work {
  claim every work in log { work.number < result.number }
  claim result.number >= milliseconds and result.tab == tab and not result.is_sure

  latest = log.map(work => work.number).max() else 0
  Work { number: max(latest + 1, milliseconds), tab }
}

pub fn is_overtaken(work: Work, log: [Work]) -> Bool {
  log.any(other => other.is_sure and other.number > work.number)
}

pub fn standing(log: [Work], tab: Str) -> Standing {
  // A tab never counts as the last while another's work may be later.
  claim if result == :last {
    any own in log {
      own.tab == tab
        and own.is_sure
        and every other in log { other.tab == tab or other.number < own.number }
    }
  }

  // It's only given up on once all of its work has sure work after it.
  claim (result == :behind) == every own in log {
    own.tab != tab or any later in log { later.is_sure and later.number > own.number }
  }

  if log.all(own => own.tab != tab or is_overtaken(own, log)) { return :behind }
  is_last = log.any(own => {
    own.tab == tab
      and own.is_sure
      and log.all(other => other.tab == tab or other.number < own.number)
  })

  if is_last { :last } else { :undecided }
}
