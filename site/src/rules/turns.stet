// The order in which tabs were worked on.

// One press, or other piece of work. A chore has its turn from when it's pressed, but that isn't
// sure until it begins, since it may yet be refused.
pub data Turn { number: Int, tab: Text, is_sure: Bool = false }

pub type Standing =
  // It was worked on last, whatever becomes of the chores that are waiting.
  | last
  // That depends on whether a chore is refused.
  | undecided
  // Another tab has been worked on since, or this one never was.
  | behind

// Another tab's turn takes a moment to show in `turns`, so the time orders those that are close.
pub fn next_turn(turns: [Turn], tab: Str, milliseconds: Int) -> Turn {
  claim every turn in turns { turn.number < result.number }
  claim result.number >= milliseconds and result.tab == tab and not result.is_sure

  latest = turns.map(turn => turn.number).max() else 0
  Turn { number: max(latest + 1, milliseconds), tab }
}

pub fn is_overtaken(turn: Turn, turns: [Turn]) -> Bool {
  turns.any(other => other.is_sure and other.number > turn.number)
}

pub fn standing(turns: [Turn], tab: Str) -> Standing {
  // A tab never counts as the last while another's work may be later.
  claim if result == :last {
    any own in turns {
      own.tab == tab
        and own.is_sure
        and every other in turns { other.tab == tab or other.number < own.number }
    }
  }

  // It's only given up on once each of its turns has sure work after it.
  claim (result == :behind) == every own in turns {
    own.tab != tab or any later in turns { later.is_sure and later.number > own.number }
  }

  if turns.all(own => own.tab != tab or is_overtaken(own, turns)) { return :behind }
  is_last = turns.any(own => {
    own.tab == tab
      and own.is_sure
      and turns.all(other => other.tab == tab or other.number < own.number)
  })

  if is_last { :last } else { :undecided }
}
