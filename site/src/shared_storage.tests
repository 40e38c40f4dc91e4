import page
import tasks

with Storage = page.FakeStorage.new()

type Slot = Int where 0 <= it <= 2
type Step = reopen | press | begin | refuse | work | fall | settle

// A harvest is a number for the work that made it, and a mark for each time it's been played on.
data Tab {
  storage: SharedStorage,
  harvest: Text,
  waiting: List<Work> = [],
  is_worked: Bool = false,
}

fn open(name: Str) -> Tab {
  storage = SharedStorage(name)
  Tab { harvest: storage.read() else "0;", storage }
}

fn next_visit() -> Text? { SharedStorage("visit").read() }

// The model is a list of all the work that hasn't been refused, and each tab's latest harvest.
test "after any steps in three tabs, a visit gets the one worked on last, as far as it has got" (
  steps: List<(Slot, Step)>,
) {
  var tabs = List.filled_by(3, slot => open("first {slot}"))
  var work = List<Work>()
  var latest = Map<Text, Text>()
  for index, (slot, step) in steps {
    edit tab = tabs[slot]
    match step {
      :reopen => tab = open("later {index}")
      :press | :work => {
        entry = tab.storage.log_work()
        work.push(entry)
        if step == :press { tab.waiting.push(entry) } else { confirm(entry) }
        if step == :work { tab.is_worked = true }
      }
      :begin => if not tab.waiting.is_empty() {
        confirm(tab.waiting.remove(0))
        tab.is_worked = true
      }
      :refuse => if not tab.waiting.is_empty() {
        entry = tab.waiting.remove(0)
        work.retain(other => other != entry)
        withdraw(entry)
      }
      :fall | :settle => {}
    }

    tab.harvest = if tab.is_worked { "{index + 1};" } else { "{tab.harvest}+" }
    tab.storage.keep(tab.harvest, step == :settle)
    latest[tab.storage.tab] = tab.harvest
    if work.last() is some(last) {
      (found, wanted) = (next_visit() else "", latest.get(last.tab) else panic("it has been kept"))
      expect if last.tab == tab.storage.tab { found == wanted } else { found.starts_with(wanted) }
    }
  }

  // Nothing piles up: there's one harvest, its edition and one entry in the log.
  var last = SharedStorage("last")
  confirm(last.log_work())
  last.keep("last", true)
  expect next_visit() == "last" and Storage.keys(:local).size == 3
}

test "a harvest from before there was a log of work opens, and is kept as it plays out" {
  _ = Storage.set(:local, "harvest", "in the air")
  _ = Storage.set(:local, "harvest.turn", "0b0e6f1c-52d7-4c0a-9d53-0d3c8a7f4e21")
  var storage = SharedStorage("new")
  expect storage.read() == "in the air"
  for (harvest, is_at_rest) in [("lower"[..], false), ("down", true)] {
    storage.keep(harvest, is_at_rest)
    expect next_visit() == harvest
  }
}

test "New harvest leaves no older harvest to come back, and no onlooker puts one back" {
  var first = SharedStorage("first"), second = SharedStorage("second")
  confirm(first.log_work())
  first.keep("first", false)
  var onlooker = SharedStorage("onlooker")
  _ = second.log_work()
  second.keep("second", false)
  expect next_visit() == "second"
  forget()
  onlooker.keep("first, come down", true)
  expect next_visit() is none
}

test "an overtaken chore that begins late doesn't lend its place in the log to one that's refused" {
  var first = SharedStorage("first"), second = SharedStorage("second")
  overtaken = first.log_work()
  confirm(second.log_work())
  second.keep("second", true)
  confirm(overtaken)
  refused = first.log_work()
  first.keep("first", false)
  withdraw(refused)
  expect next_visit() == "second"
}

test "work comes after another tab's, even if it hasn't heard of that yet" {
  var first = SharedStorage("z"), second = SharedStorage("a")
  unheard = first.log_work()
  withdraw(unheard)
  _ = tasks.sleep(5ms)
  confirm(second.log_work())
  _ = Storage.set(:local, work_key(unheard), "sure")
  second.keep("second", true)
  first.keep("first", true)
  expect next_visit() == "second"
}

test "what an earlier version left under each kind of key still means the same" {
  for (key, text) in [
    ("harvest"[..], "first's"[..]),
    ("harvest.edition", "first 1"),
    ("harvest.turn.1.first", "sure"),
    ("harvest.turn.2.second", "waiting"),
    ("harvest.aside.second", "second's"),
    ("harvest.aside.second.edition", "second 1"),
  ] {
    _ = Storage.set(:local, key, text)
  }

  expect next_visit() == "second's"
  withdraw(Work { number: 2, tab: "second" })
  expect next_visit() == "first's"

  // The first tab's work is sure, so keeping its harvest clears the other's away.
  var first = SharedStorage("first")
  first.keep("first's, later", true)
  expect Storage.keys(:local).sorted() == ["harvest", "harvest.edition", "harvest.turn.1.first"]
}
