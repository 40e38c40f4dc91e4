// How tabs share the browser's storage, so that it gives the harvest that was worked on last.
import ./rules/turns { Turn, is_overtaken, next_turn, standing }

pub const harvest_key = "harvest"

// While it's undecided which tab was worked on last, each sets its harvest aside under its own key.
const aside_prefix = "harvest.aside."

// Storage has no lock, so each turn has its own key, and no tab can write over another's.
const turn_prefix = "harvest.turn."

// One tab's part in that. `source` is the key that it opened from, and `edition` is the mark that
// the harvest there had.
pub type Keeper { tab: Text, source: Text, edition: Text?, writes: Int = 0 }

// No two tabs may have the same name, even one after another.
pub fn Keeper.new(tab: Str) -> Keeper {
  asides = read_turns().map(turn => aside_key(turn.tab))
  source = asides.last_where(key => Storage.get(:local, key) is not none) else harvest_key
  Keeper { tab, source, edition: edition_of(source) }
}

pub fn Keeper.read(self) -> Text? { Storage.get(:local, @source) }

// It's only a few bytes, so a chore can begin with it.
pub fn Keeper.take_turn(self) -> Turn {
  turn = next_turn(read_turns(), @tab, Clock.now().ms())
  _ = Storage.set(:local, turn_key(turn), "waiting")
  turn
}

// A turn that was overtaken, and has been cleared away, mustn't come back.
pub fn confirm(turn: Turn) {
  if not Storage.set_if_unchanged(:local, turn_key(turn), "waiting", "sure") { return }
  for other in read_turns() {
    if other.tab == turn.tab and other.number < turn.number { withdraw(other) }
  }
}

pub fn withdraw(turn: Turn) { remove(turn_key(turn)) }

// If the browser refuses, the page plays on, and any older harvest stays.
pub fn Keeper.keep(edit self, harvest: Str, is_at_rest: Bool) {
  turns = read_turns()
  match standing(turns, @tab) {
    :last => if @write_edition(harvest_key, harvest) {
      remove_asides()
      for turn in turns {
        if is_overtaken(turn, turns) { withdraw(turn) }
      }
    }
    :undecided => _ = @write_edition(aside_key(@tab), harvest)
    :behind => @play_on(harvest, is_at_rest)
  }
}

// A tab that has only played out what it opened may put that back, so that the grain doesn't fall
// again at each visit. A new edition ends that, for every tab that opened the old one.
fn Keeper.play_on(edit self, harvest: Str, is_at_rest: Bool) {
  if edition_of(@source) != @edition { return }
  if is_at_rest {
    _ = @write_edition(@source, harvest)
  } else {
    _ = Storage.set(:local, @source, harvest)
  }

  @edition = edition_of(@source)
}

// A browser with no room for a new harvest mustn't bring back an old one.
pub fn forget() {
  remove(harvest_key)
  remove(edition_key(harvest_key))
  remove_asides()
}

// The harvest goes first, so that a tab which opens in between can't pair the old one with the new
// mark.
fn Keeper.write_edition(edit self, key: Str, harvest: Str) -> Bool {
  if not Storage.set(:local, key, harvest) { return false }
  @writes += 1
  _ = Storage.set(:local, edition_key(key), "{@tab} {@writes}")
  true
}

fn edition_of(key: Str) -> Text? { Storage.get(:local, edition_key(key)) }

fn edition_key(key: Str) -> Text { "{key}.edition" }
fn aside_key(tab: Str) -> Text { "{aside_prefix}{tab}" }
fn turn_key(turn: Turn) -> Text { "{turn_prefix}{turn.number}.{turn.tab}" }

// The oldest is first.
fn read_turns() -> List<Turn> {
  turns = Storage.keys(:local).filter_map(key => {
    (number, tab) = (try key.strip_prefix(turn_prefix)).cut('.')
    Turn { number: try number.to_int(), tab: try tab, is_sure: Storage.get(:local, key) == "sure" }
  })

  turns.sorted_by(turn => turn.number)
}

fn remove_asides() {
  for key in Storage.keys(:local) {
    if key.starts_with(aside_prefix) { remove(key) }
  }
}

fn remove(key: Str) { _ = Storage.set(:local, key, none) }
