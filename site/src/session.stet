// The world that's on the page, and what's being done to it.
import browser
import ./keeping
import ./notices { Notice }
import ./rules/advice { advise }
import ./rules/air { Breeze }
import ./rules/body { tick_seconds }
import ./rules/dragging { Drag, Target }
import ./rules/moves { Chore, Move, plan }
import ./rules/queue { Press, Queue }
import ./rules/snapshot { Snapshot }
import ./rules/vector { Vector }
import ./rules/verdict { verdict }
import ./rules/world { Grip, Refusal, World }

const first_breeze = 5

// What the hands are doing. They're free during a pour, which the world does by itself.
type Hands =
  | free
  | dragging(Drag)
  | playing(chore: Chore, move: Move, since: F64)
  // Fill and Bag hold their turn until everything has come down, and only then judge the tray.
  | waiting_to_pour(Press)

pub var world = keeping.found?.world else new_world()
pub var breeze: Breeze = keeping.found?.breeze else first_breeze
pub var waiting = Queue()

// The chore that was last begun, by its button or by hand, for the coach to explain.
pub var last_chore: Chore? = none

// Whether a chore has begun on this harvest, or a hand has taken hold of anything.
var has_begun = keeping.found?.has_begun else false

var hands = Hands.free

// The world moves in whole ticks, so that it's the same at any frame rate. This is the time left
// over.
var spare_seconds = 0.0

pub live in_tray = @world.count(:tray)
pub live in_sack = @world.count(:sack)
pub live chore = chore_under_way(@hands, @world)
pub live advice = advise(@world)
pub live outcome = verdict(@world)
pub live has_progress_to_lose = @has_begun and not (@outcome?.is_perfect() else false)

// A chore that could be playing never takes up a place in the queue.
tested claim @waiting.presses.is_empty() or @hands is not :free or @world.is_pouring()

fn chore_under_way(hands: Hands, world: World) -> Chore? {
  if world.is_pouring() {
    return if world.is_bagging() { :bag } else { :fill }
  }

  match hands {
    :playing(chore, _, _) => chore
    :waiting_to_pour(press) => press.chore
    :free | :dragging(_) => none
  }
}

fn new_world() -> World { World(Random.below(1_000_000)) }

pub fn start_over() {
  @world = new_world()
  @breeze = first_breeze
  @has_begun = false
  @last_chore = none
  @hands = :free
  @waiting = Queue()
  keeping.note_new_harvest()
  notices.clear()
}

pub fn set_breeze(strength: Breeze) {
  @breeze = strength
  keeping.note_work()
}

// A move that's cut short throws grain everywhere, so a chore waits for those before it.
pub fn ask_for(wanted: Chore) {
  claim after Queue.join(_, _) returned false { notices.give(:too_many) called }

  press = Press { chore: wanted, work: keeping.log_work() }
  if not @waiting.join(press) { refuse(press, :too_many) }
  start_next_chore()
  note_any_motion()
}

// A person's own hands take over from any chore.
pub fn grab(target: Target, point: Vector) {
  mark_begun(target.chore())
  keeping.note_work()
  @hands = :dragging(Drag(target, point))
  @waiting = Queue()
}

pub fn drag_to(point: Vector) {
  if edit @hands is :dragging(drag) { drag.move_to(point) }
}

pub fn let_go() {
  if edit @hands is :dragging(drag) { drag.let_go() }
}

pub fn advance(seconds: F64) {
  claim before keeping.keep(_) { last is_idle() returned true }

  // Playing out what a tab already had isn't work.
  claim keeping.log_work never called

  note_any_motion()
  @spare_seconds += seconds
  while @spare_seconds >= tick_seconds {
    @spare_seconds -= tick_seconds
    grip = if @world.is_pouring() { Grip.nothing } else { next_grip() }
    @world.tick(grip, @breeze)
    start_next_chore()
  }

  if keeping.has_changed and is_idle() { keep() }
}

// The hands are free again once a drag or a move is over.
fn next_grip() -> Grip {
  grip: Grip? = match edit @hands {
    :dragging(drag) => drag.next_grip()
    :playing(_, move, since) => move.grip_at(@world.seconds - since)
    :free | :waiting_to_pour(_) => Grip.nothing
  }

  if grip is none { @hands = :free }
  grip else :nothing
}

fn is_idle() -> Bool { @hands is :free and @world.is_at_rest() }

// The harvest goes on changing for as long as the page isn't idle.
fn note_any_motion() {
  if not is_idle() { keeping.note_change() }
}

// This takes about as long as a frame, so it waits until the page is idle or out of sight.
fn keep() {
  keeping.keep(Snapshot { world: @world, breeze: @breeze, has_begun: @has_begun })
}

// A phone may throw away a hidden page without another word.
task keep_on_leaving {
  document.on_visibilitychange(_ => if keeping.has_changed and not Window.is_visible() { keep() })
  window.on_pagehide(_ => if keeping.has_changed { keep() })
  await until false
}

// Goes through the chores in order, until one is under way or has to wait.
fn start_next_chore() {
  while not @world.is_pouring() {
    match @hands {
      :free => {
        press = @waiting.next() else return
        if press.chore is :fill | :bag { @hands = :waiting_to_pour(press) } else { play(press) }
      }
      :waiting_to_pour(press) if @world.has_come_down() => {
        @hands = :free
        pour(press)
      }
      else => return
    }
  }
}

fn play(press: Press) {
  claim after plan(_, _) returned none { notices.give called }

  move = plan(press.chore, @world) else {
    refuse(press, excuse(press.chore))
    return
  }

  @hands = :playing(press.chore, move, @world.seconds)
  begin(press)
}

fn pour(press: Press) {
  proved require @world.has_come_down()
  claim after World.begin_filling(_) failed _ { notices.give called }
  claim after World.begin_bagging(_) failed _ { notices.give called }

  {
    if press.chore == :fill { @world.begin_filling() } else { @world.begin_bagging() }
  } catch refusal {
    refuse(press, notice_for(refusal))
    return
  }

  begin(press)
}

fn begin(press: Press) {
  mark_begun(press.chore)
  keeping.confirm(press.work)
}

fn refuse(press: Press, notice: Notice) {
  notices.give(notice)
  keeping.withdraw(press.work)
}

fn mark_begun(done: Chore?) {
  @has_begun = true
  @last_chore = done
}

table notice_for(refusal: Refusal) -> Notice {
  :no_basket      => :no_basket
  :no_room        => :no_room
  :nothing_to_bag => :nothing_to_bag
  :too_dirty      => :too_dirty
}

// Only scooping and picking can find nothing to work on.
fn excuse(wanted: Chore) -> Notice {
  if wanted == :scoop { return :bare_ground }
  if @in_tray.stones == 0 { :no_stones } else { :buried_stones }
}
