// What the mouse or a finger does on the picture.
import browser
import ./rules/dragging { tapped_at, target_at }
import ./rules/moves { Chore }
import ./rules/vector { Vector, xy }
import ./session
import ./viewpoint

// Only one pointer counts at a time, and any other is ignored until that one lets go.
type Hold =
  | nothing
  // A press on a basket or the sack. It's a tap if it's let go there, and otherwise it drags
  // whatever it would have with no vessel in the way.
  | tap(id: Int, chore: Chore, start: Vector)
  | drag(id: Int)

fn Hold.pointer_id(self) -> Int? {
  match self {
    :nothing => none
    :tap(id, _, _) | :drag(id) => id
  }
}

// These are the browser's names, and stage.css has a class for each but the default.
pub type Cursor = auto | grab | grabbing | pointer

var hold = Hold.nothing
var hovering = Cursor.auto

pub live cursor = if @hold is :drag(_) { Cursor.grabbing } else { @hovering }

// How many pixels a press may miss by.
const slack_pixels = 12.0

live slack = slack_pixels / viewpoint.camera.scale

fn point_of(event: PointerEvent) -> Vector { viewpoint.camera.to_world(xy(event.x, event.y)) }

pub fn press(event: PointerEvent) {
  if event.button != 0 or @hold is not :nothing { return }
  point = point_of(event)
  @hold = if tapped_at(session.world, point, @slack) is some(chore) {
    :tap(event.id, chore, point)
  } else {
    grab(event.id, point)
  }
}

fn grab(id: Int, point: Vector) -> Hold {
  target = target_at(session.world, point, @slack) else return :nothing
  session.grab(target, point)
  :drag(id)
}

pub fn follow(event: PointerEvent) {
  point = point_of(event)
  if @hold.pointer_id() != event.id {
    @hovering = cursor_over(point)
    return
  }

  if @hold is :tap(id, _, start) and (point - start).length() >= @slack { @hold = grab(id, start) }
  if @hold is :drag(_) { session.drag_to(point) }
}

fn cursor_over(point: Vector) -> Cursor {
  if tapped_at(session.world, point, @slack) is not none { return :pointer }
  match target_at(session.world, point, @slack) {
    some(:stone(_)) => :pointer
    some(_) => :grab
    none => :auto
  }
}

pub fn lift(event: PointerEvent) {
  if @hold is :tap(id, chore, _) and id == event.id { session.ask_for(chore) }
  release(event.id)
}

pub fn release(id: Int) {
  if @hold.pointer_id() != id { return }
  @hold = :nothing
  session.let_go()
}

pub fn is_down() -> Bool { @hold is not :nothing }

// A button that's let go in another window may never be reported.
task release_on_blur {
  loop {
    await Window.wait_for(["blur"])
    if @hold.pointer_id() is some(id) { release(id) }
  }
}
