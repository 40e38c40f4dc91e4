// The chores that are waiting their turn.
import ./moves { Chore }
import ./work { Work }

const most_waiting = 3

pub data Press { chore: Chore, work: Work }

// Other files can't write `presses`, so a press can't be lost or overtaken on its way through.
pub type Queue { pub readonly presses: List<Press> }
  claim @presses.size <= 3

pub fn Queue.new() -> Queue {
  claim result.presses.is_empty()

  Queue { presses: [] }
}

// Returns false if there's no room.
pub fn Queue.join(edit self, press: Press) -> Bool {
  claim result == (old @presses.size < 3)
  claim if result { @presses == old @presses + [press] } else { identical(self, old self) }

  if @presses.size == most_waiting { return false }
  @presses.push(press)
  true
}

// Takes out the chore that has waited longest.
pub fn Queue.next(edit self) -> Press? {
  claim if result is some(press) {
    [press] + @presses == old @presses
  } else {
    (old @presses).is_empty() and @presses.is_empty()
  }

  if @presses.is_empty() { none } else { @presses.remove(0) }
}
