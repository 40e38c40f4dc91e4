// The keyboard's shortcuts.
import widgets/shortcuts { Command }
import ./rules/moves { Chore }
import ./session

pub const commands: List<Command<Chore>> = [
  Command { id: Chore.toss, label: "Toss", keys: "t" },
  Command { id: Chore.jiggle, label: "Jiggle", keys: "j" },
  Command { id: Chore.rub, label: "Rub", keys: "r" },
  Command { id: Chore.pick, label: "Pick", keys: "p" },
  Command { id: Chore.scoop, label: "Scoop", keys: "s" },
  Command { id: Chore.fill, label: "Fill", keys: "f" },
  Command { id: Chore.bag, label: "Bag", keys: "b" },
]

var listener = shortcuts.Listener()

// A key that's held down counts as one press.
pub fn press(event: KeyEvent) {
  if @listener.press(event, commands) is some(chore) and not event.repeat { session.ask_for(chore) }
}
