// The chores that are waiting their turn.
import ./moves { Chore }

const most_waiting = 3

// Other files can't write `chores`, so a press can't be lost or overtaken on its way through.
pub type Queue { pub readonly chores: List<Chore> }
  claim @chores.size <= 3

pub fn Queue.new() -> Queue {
  claim result.chores.is_empty()

  Queue { chores: [] }
}

// Returns false if there's no room.
pub fn Queue.join(edit self, chore: Chore) -> Bool {
  claim result == (old @chores.size < 3)
  claim if result { @chores == old @chores + [chore] } else { identical(self, old self) }

  if @chores.size == most_waiting { return false }
  @chores.push(chore)
  true
}

// Takes out the chore that has waited longest.
pub fn Queue.next(edit self) -> Chore? {
  claim if result is some(chore) {
    [chore] + @chores == old @chores
  } else {
    (old @chores).is_empty() and @chores.is_empty()
  }

  if @chores.is_empty() { none } else { @chores.remove(0) }
}
