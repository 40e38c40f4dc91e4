// How tabs share the browser's storage, so that it gives the harvest that was worked on last.
//
// There are four kinds of key.
// - "harvest" has the harvest of the tab that was worked on last.
// - "harvest.turn.NUMBER.TAB" is one entry in the log of work, which says which tab that is. It's
//   "waiting" from when a chore is pressed, "sure" once that begins, and gone if it's refused.
//   Storage has no lock, so each entry has its own key, and no tab can write over another's.
// - "harvest.aside.TAB" has a tab's harvest while a waiting chore leaves it undecided which tab was
//   last. A visit opens the one with the latest entry in the log, or "harvest" if there's none.
// - "KEY.edition" names the write that put the harvest under KEY there. It tells a tab that's
//   behind whether what it opened has been replaced since.
//
// A tab that's surely the last clears away every aside and all earlier work as it writes, which
// leaves one harvest, its edition and one entry. Browsers already hold these keys, so their
// spelling can't change.
import ./rules/work { Work, is_overtaken, next_work, standing }

pub const harvest_key = "harvest"
const work_prefix = "harvest.turn."
const aside_prefix = "harvest.aside."

fn work_key(work: Work) -> Text { "{work_prefix}{work.number}.{work.tab}" }
fn aside_key(tab: Str) -> Text { "{aside_prefix}{tab}" }
fn edition_key(key: Str) -> Text { "{key}.edition" }

// The storage as one tab uses it. `source` is the key that the tab opened from, and `edition` is
// the one that the harvest there had.
pub type SharedStorage { tab: Text, source: Text, edition: Text?, writes: Int = 0 }

// No two tabs may have the same name, even one after another.
pub fn SharedStorage.new(tab: Str) -> SharedStorage {
  asides = read_log().map(work => aside_key(work.tab))
  source = asides.last_where(key => Storage.get(:local, key) is not none) else harvest_key
  SharedStorage { tab, source, edition: edition_of(source) }
}

pub fn SharedStorage.read(self) -> Text? { Storage.get(:local, @source) }

// It's only a few bytes, so a chore can begin with it.
pub fn SharedStorage.log_work(self) -> Work {
  work = next_work(read_log(), @tab, Clock.now().ms())
  _ = Storage.set(:local, work_key(work), "waiting")
  work
}

// Work that was overtaken, and has been cleared away, mustn't come back.
pub fn confirm(work: Work) {
  if not Storage.set_if_unchanged(:local, work_key(work), "waiting", "sure") { return }
  for other in read_log() {
    if other.tab == work.tab and other.number < work.number { withdraw(other) }
  }
}

pub fn withdraw(work: Work) { remove(work_key(work)) }

// If the browser refuses, the page plays on, and any older harvest stays.
pub fn SharedStorage.keep(edit self, harvest: Str, is_at_rest: Bool) {
  log = read_log()
  match standing(log, @tab) {
    :last => if @write_edition(harvest_key, harvest) {
      remove_asides()
      for work in log {
        if is_overtaken(work, log) { withdraw(work) }
      }
    }
    :undecided => _ = @write_edition(aside_key(@tab), harvest)
    :behind => @play_on(harvest, is_at_rest)
  }
}

// A tab that has only played out what it opened may put that back, so that the grain doesn't fall
// again at each visit. A new edition ends that, for every tab that opened the old one.
fn SharedStorage.play_on(edit self, harvest: Str, is_at_rest: Bool) {
  if edition_of(@source) != @edition { return }
  if is_at_rest {
    _ = @write_edition(@source, harvest)
  } else {
    _ = Storage.set(:local, @source, harvest)
  }

  @edition = edition_of(@source)
}

// A browser with no room for a new harvest mustn't bring back an old one.
pub fn forget() {
  remove(harvest_key)
  remove(edition_key(harvest_key))
  remove_asides()
}

// The harvest goes first, so that a tab which opens in between can't pair the old one with the new
// edition.
fn SharedStorage.write_edition(edit self, key: Str, harvest: Str) -> Bool {
  if not Storage.set(:local, key, harvest) { return false }
  @writes += 1
  _ = Storage.set(:local, edition_key(key), "{@tab} {@writes}")
  true
}

fn edition_of(key: Str) -> Text? { Storage.get(:local, edition_key(key)) }

// The oldest is first.
fn read_log() -> List<Work> {
  log = Storage.keys(:local).filter_map(key => {
    (number, tab) = (try key.strip_prefix(work_prefix)).cut('.')
    Work { number: try number.to_int(), tab: try tab, is_sure: Storage.get(:local, key) == "sure" }
  })

  log.sorted_by(work => work.number)
}

fn remove_asides() {
  for key in Storage.keys(:local) {
    if key.starts_with(aside_prefix) { remove(key) }
  }
}

fn remove(key: Str) { _ = Storage.set(:local, key, none) }
