// How the pieces in the tray press on each other and on the weave, and sort themselves by size.
import bytes { Bytes }
import ./body { Body, gravity, same_build, tick_seconds }
import ./contacts { Contact, are_in_tray, find_contacts, is_in_tray }
import ./flight { take_off }
import ./load { Load }
import ./tray { Touch, Tray }
import ./vector { Vector }

const passes = 3
const friction = 0.2
const weave_friction = 0.3

// How far a small piece sinks past a much larger one, for each unit that the heap slides.
const sifting = 7.5

// `loads` goes with `contacts`, and `weave_loads` with the bodies. One tick's loads are the first
// guess at the next one's, or it would take dozens of passes for the floor to feel the top of the
// heap.
pub type Heap {
  contacts: List<Contact> = [],
  loads: List<Load> = [],
  touches: List<(Int, Touch)> = [],
  weave_loads: List<Load> = [],
  piece_count: Int = 0,
  seconds_at_rest: F64 = 0.0,
  // How fast the pieces are sliding over each other, on average.
  pub readonly stir: F64 = 0.0,
}

pub Heap is Bytes

pub fn Heap.new() -> Heap { Heap {} }

// A heap that has come to rest is left alone, so that an idle page does little work.
pub fn Heap.tick(edit self, edit bodies: [Body], tray: Tray) {
  claim every i, was in old bodies { same_build(bodies[i], was) }
  claim every i, was in old bodies { was.place == :tray or identical(bodies[i], was) }
  claim every i, was in old bodies {
    if was.place == :tray { bodies[i].place is :tray | :air }
  }

  claim every i, was in old bodies { bodies[i].place == was.place or tray.lets_out(bodies[i]) }

  claim every body in bodies {
    if body.place == :tray { not tray.has_lost(body) }
  }

  claim if @is_at_rest() { identical(bodies, old bodies) and not tray.is_moving() }

  piece_count = bodies.count(body => body.place == :tray)
  is_astray = bodies.any(body => {
    body.place == :tray and (body.velocity.length() > 40.0 or tray.has_lost(body))
  })

  if is_astray or piece_count != @piece_count or tray.is_moving() { @wake() }
  @piece_count = piece_count
  @seconds_at_rest += tick_seconds
  if @is_at_rest() { @stir = 0.0 } else { @jostle(edit bodies, tray) }
}

pub fn Heap.is_at_rest(self) -> Bool { @seconds_at_rest >= 0.7 }
pub fn Heap.wake(edit self) { @seconds_at_rest = 0.0 }
pub spec fn Heap.woken(self) -> Heap { Heap { ..self, seconds_at_rest: 0.0 } }

// Only the pieces in the tray have moved, and every piece has kept its weight, size and place.
spec fn only_jostled(before: [Body], after: [Body]) -> Bool {
  after.size == before.size and every i in 0..before.size {
    same_build(after[i], before[i])
      and after[i].place == before[i].place
      and (before[i].place == :tray or identical(after[i], before[i]))
  }
}

spec fn Heap.lists_only_tray(self, bodies: [Body]) -> Bool {
  are_in_tray(bodies, @contacts) and every touch in @touches { is_in_tray(bodies, touch.0) }
}

fn Heap.jostle(edit self, edit bodies: [Body], tray: Tray) {
  claim every body in bodies {
    if body.place == :tray { not tray.has_lost(body) }
  }

  @renew_contacts(bodies, tray)
  @renew_touches(bodies, tray)
  @apply_loads(edit bodies)
  for _ in 0..passes {
    @press_on_weave(edit bodies, tray)
    @press_together(edit bodies)
  }

  shaking = tray.velocity.length()
  var sliding = 0.0
  for contact in @contacts {
    speed = roll(edit bodies, contact)
    sliding += speed
    sift(edit bodies, contact, min(@stir + speed, shaking))
    push_apart(edit bodies, contact)
  }

  @stir = sliding / F64(max(@contacts.size, 1))
  for edit body in bodies {
    if body.place == :tray { move_on(edit body, tray) }
  }
}

fn Heap.renew_contacts(edit self, bodies: [Body], tray: Tray) {
  // The contacts in which a piece is the larger are side by side, and this is where they start.
  var starts = List.filled(bodies.size, @contacts.size)
  for i, contact in reverse @contacts { starts[contact.larger] = i }

  contacts = find_contacts(bodies, tray.position)
  @loads = contacts.map(contact => @last_load(contact, starts[contact.larger]))
  @contacts = contacts
}

fn Heap.last_load(self, contact: Contact, start: Int) -> Load {
  for i in start..@contacts.size {
    if @contacts[i].larger != contact.larger { break }
    if @contacts[i].smaller == contact.smaller { return @loads[i].eased() }
  }

  Load {}
}

fn Heap.renew_touches(edit self, bodies: [Body], tray: Tray) {
  claim every touch in @touches { is_in_tray(bodies, touch.0) }

  @touches.clear()
  while @weave_loads.size < bodies.size { @weave_loads.push(Load {}) }
  for index, body in bodies {
    touch = if body.place == :tray { tray.touch(body) } else { none }
    @weave_loads[index] = if touch is none { Load {} } else { @weave_loads[index].eased() }
    if touch is some(found) { @touches.push((index, found)) }
  }
}

fn Heap.apply_loads(self, edit bodies: [Body]) {
  proved require @lists_only_tray(bodies)
  claim only_jostled(old bodies, bodies)

  for edit body in bodies {
    if body.place == :tray { body.velocity.y -= gravity * tick_seconds }
  }

  for (index, touch) in @touches {
    bodies[index].velocity += @weave_loads[index].along(touch.inward)
  }

  for i, contact in @contacts {
    share_out(edit bodies, contact, @loads[i].along(contact.normal))
  }
}

fn Heap.press_on_weave(edit self, edit bodies: [Body], tray: Tray) {
  proved require @lists_only_tray(bodies)
  claim only_jostled(old bodies, bodies)

  for (index, touch) in @touches {
    velocity = bodies[index].velocity - tray.velocity_at(bodies[index].position)
    before = @weave_loads[index]
    load = before.resisting(velocity, touch.inward, touch.overlap, weave_friction)
    bodies[index].velocity += (load - before).along(touch.inward)
    @weave_loads[index] = load
  }
}

fn Heap.press_together(edit self, edit bodies: [Body]) {
  proved require @lists_only_tray(bodies)
  claim only_jostled(old bodies, bodies)

  for i, contact in @contacts {
    velocity = bodies[contact.smaller].velocity - bodies[contact.larger].velocity
    load = @loads[i].resisting(velocity, contact.normal, contact.overlap, friction)
    share_out(edit bodies, contact, (load - @loads[i]).along(contact.normal))
    @loads[i] = load
  }
}

// How much of the giving way the smaller piece does. In a packed heap, that goes by size.
fn smaller_share(bodies: [Body], contact: Contact) -> F64 {
  larger = bodies[contact.larger].radius
  larger / (larger + bodies[contact.smaller].radius)
}

fn share_out(edit bodies: [Body], contact: Contact, change: Vector) {
  share = smaller_share(bodies, contact)
  bodies[contact.smaller].velocity += change * share
  bodies[contact.larger].velocity -= change * (1.0 - share)
}

// Sliding pieces turn each other. Returns how fast these two are sliding.
fn roll(edit bodies: [Body], contact: Contact) -> F64 {
  velocity = bodies[contact.smaller].velocity - bodies[contact.larger].velocity
  speed = velocity.dot(contact.normal.quarter_turn()).clamp(-60.0, 60.0)
  turn = 0.3 * speed * tick_seconds
  bodies[contact.smaller].angle += turn / bodies[contact.smaller].radius
  bodies[contact.larger].angle += turn / bodies[contact.larger].radius
  speed.abs()
}

// Gaps open in a heap that's stirred, and small pieces drop into them. A flat slice lacks most of
// the gaps that a real heap has, so the drop is added here.
fn sift(edit bodies: [Body], contact: Contact, stir: F64) {
  share = smaller_share(bodies, contact)
  along = contact.normal.quarter_turn()
  downhill = if along.y < 0.0 { along } else { -along }
  drop = downhill * (sifting * (2.0 * share - 1.0) * (stir - 2.0).clamp(0.0, 20.0) * tick_seconds)
  bodies[contact.smaller].position += drop * share
  bodies[contact.larger].position -= drop * (1.0 - share)
}

// An overlap is mended by moving the pieces and not by speeding them up, so a heap doesn't burst.
fn push_apart(edit bodies: [Body], contact: Contact) {
  apart = (bodies[contact.smaller].position - bodies[contact.larger].position).dot(contact.normal)
  overlap = bodies[contact.smaller].radius + bodies[contact.larger].radius - apart
  if overlap <= 0.0 { return }
  shift = contact.normal * (0.3 * overlap)
  share = smaller_share(bodies, contact)
  bodies[contact.smaller].position += shift * share
  bodies[contact.larger].position -= shift * (1.0 - share)
}

fn move_on(edit body: Body, tray: Tray) {
  if tray.touch(body) is some(touch) { body.position += touch.inward * max(touch.overlap, 0.0) }

  // The weave is rough and gives a little, so nothing skates far across it.
  skating = body.velocity.x - tray.velocity.x
  body.velocity.x -= 0.06 * (skating - skating.clamp(-70.0, 70.0))
  body.position += body.velocity * tick_seconds
  body.depth *= 0.95

  // The tray has already moved, so only now can we tell whether the piece has left it.
  if tray.has_lost(body) {
    // The weave sags in a toss, and so throws the heap a little toward its middle.
    body.velocity.x -= 0.0001 * (body.position.x - tray.position.x) * max(body.velocity.y, 0.0)
    take_off(edit body)
  } else if tray.lets_through(body) {
    take_off(edit body)
  }
}
