// The world that's on the page, and what's being done to it.
import browser
import ./keeping
import ./notices { Notice }
import ./rules/advice { advise }
import ./rules/air { Breeze }
import ./rules/body { tick_seconds }
import ./rules/dragging { Drag, Target }
import ./rules/snapshot { Snapshot }
import ./rules/moves { Chore, Move, plan }
import ./rules/queue { Press, Queue }
import ./rules/vector { Vector }
import ./rules/verdict { verdict }
import ./rules/world { Grip, Refusal, World }

const first_breeze = 5

data Playing { press: Press, move: Move, since: F64 }

pub var world = keeping.found?.world else new_world()
pub var breeze: Breeze = keeping.found?.breeze else first_breeze
pub var last_chore: Chore? = none
pub var waiting = Queue()

// Whether a chore has begun on this harvest, or a hand has taken hold of anything.
var has_begun = keeping.found?.has_begun else false
var drag: Drag? = none
var playing: Playing? = none

// The world moves in whole ticks, so that it's the same at any frame rate. This is the time left
// over.
var spare_seconds = 0.0

pub live in_tray = @world.count(:tray)
pub live in_sack = @world.count(:sack)
pub live chore = if @world.is_pouring() { @last_chore } else { @playing?.press.chore }
pub live advice = advise(@world)
pub live outcome = verdict(@world)
pub live has_progress_to_lose = @has_begun and not (@outcome?.is_perfect() else false)

// A chore that could be playing never takes up a place in the queue.
tested claim @waiting.presses.is_empty()
  or @playing is not none
  or @drag is not none
  or @world.is_pouring()

fn new_world() -> World { World(Random.below(1_000_000)) }

pub fn start_over() {
  @world = new_world()
  @breeze = first_breeze
  @has_begun = false
  @last_chore = none
  @drag = none
  @playing = none
  @waiting = Queue()
  keeping.note_new_harvest()
  notices.clear()
}

pub fn set_breeze(strength: Breeze) {
  @breeze = strength
  keeping.note_work()
}

// A move that's cut short throws grain everywhere, so a chore waits for those before it.
pub fn ask_for(wanted: Chore) {
  claim after Queue.join(_, _) returned false { notices.give(:too_many) called }

  press = Press { chore: wanted, work: keeping.log_work() }
  if not @waiting.join(press) { refuse(press, :too_many) }
  start_next_chore()
  note_any_motion()
}

// A person's own hands take over from any chore.
pub fn grab(target: Target, point: Vector) {
  mark_begun(target.chore())
  keeping.note_work()
  @drag = Drag(target, point)
  @playing = none
  @waiting = Queue()
}

pub fn drag_to(point: Vector) {
  if edit @drag is some(drag) { drag.move_to(point) }
}

pub fn let_go() {
  if edit @drag is some(drag) { drag.let_go() }
}

pub fn advance(seconds: F64) {
  claim before keeping.keep(_) { last is_idle() returned true }

  // Playing out what a tab already had isn't work.
  claim keeping.log_work never called

  note_any_motion()
  @spare_seconds += seconds
  while @spare_seconds >= tick_seconds {
    @spare_seconds -= tick_seconds
    grip = if @world.is_pouring() { Grip.nothing } else { dragged_grip() else played_grip() }
    @world.tick(grip, @breeze)
    start_next_chore()
  }

  if keeping.has_changed and is_idle() { keep() }
}

fn is_idle() -> Bool { @playing is none and @drag is none and @world.is_at_rest() }

// The harvest goes on changing for as long as the page isn't idle.
fn note_any_motion() {
  if not is_idle() { keeping.note_change() }
}

// This takes about as long as a frame, so it waits until the page is idle or out of sight.
fn keep() {
  keeping.keep(Snapshot { world: @world, breeze: @breeze, has_begun: @has_begun })
}

// A phone may throw away a hidden page without another word.
task keep_on_leaving {
  document.on_visibilitychange(_ => if keeping.has_changed and not Window.is_visible() { keep() })
  window.on_pagehide(_ => if keeping.has_changed { keep() })
  await until false
}

// If the hands are free, they take up the first waiting chore that has something to work on.
fn start_next_chore() {
  claim after plan(_, _) returned none { notices.give called }

  try_to_pour()
  while @playing is none and @drag is none and not @world.is_pouring() {
    press = @waiting.next() else return
    move = plan(press.chore, @world) else {
      refuse(press, excuse(press.chore))
      continue
    }

    @playing = Playing { press, move, since: @world.seconds }
    if move == :wait_to_pour { try_to_pour() } else { begin(press) }
  }
}

fn begin(press: Press) {
  mark_begun(press.chore)
  keeping.confirm(press.work)
}

fn refuse(press: Press, notice: Notice) {
  notices.give(notice)
  keeping.withdraw(press.work)
}

fn mark_begun(done: Chore?) {
  @has_begun = true
  @last_chore = done
}

// Fill and Bag hold their turn until everything has come down, and only then judge the tray.
fn try_to_pour() {
  claim after World.begin_filling(_) failed _ { notices.give called }
  claim after World.begin_bagging(_) failed _ { notices.give called }

  current = @playing else return
  if current.move != :wait_to_pour or not @world.has_come_down() { return }
  press = current.press
  @playing = none
  {
    if press.chore == :fill { @world.begin_filling() } else { @world.begin_bagging() }
  } catch refusal {
    refuse(press, notice_for(refusal))
    return
  }

  begin(press)
}

table notice_for(refusal: Refusal) -> Notice {
  :no_basket      => :no_basket
  :no_room        => :no_room
  :nothing_to_bag => :nothing_to_bag
  :too_dirty      => :too_dirty
}

// Only scooping and picking can have no move.
fn excuse(wanted: Chore) -> Notice {
  if wanted == :scoop { return :bare_ground }
  if @in_tray.stones == 0 { :no_stones } else { :buried_stones }
}

fn dragged_grip() -> Grip? {
  if edit @drag is some(drag) {
    if drag.next_grip() is some(grip) { return grip }
  }

  @drag = none
  none
}

fn played_grip() -> Grip {
  current = @playing else return :nothing
  if current.move.grip_at(@world.seconds - current.since) is some(grip) { return grip }
  @playing = none
  :nothing
}
