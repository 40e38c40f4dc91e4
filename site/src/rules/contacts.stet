// Finding the pieces in the tray that touch, without trying every pair.
import ./body { Body }
import ./vector { Vector, xy }

// Pieces this close may meet within a tick.
const margin = 0.6

const cell_size = 7.0
const columns = 76
const rows = 24

// `larger` and `smaller` are positions in the list of bodies. `normal` points from the larger to
// the smaller, and `overlap` is negative if there's still a gap.
pub data Contact { larger: Int, smaller: Int, normal: Vector, overlap: F64 }

pub spec fn is_in_tray(bodies: [Body], index: Int) -> Bool {
  0 <= index < bodies.size and bodies[index].place == :tray
}

pub spec fn are_in_tray(bodies: [Body], contacts: [Contact]) -> Bool {
  every contact in contacts {
    is_in_tray(bodies, contact.larger) and is_in_tray(bodies, contact.smaller)
  }
}

// Each cell holds a chain of pieces. `first` starts it, `next` goes on, and -1 ends it.
type Grid { corner: Vector, first: List<Int>, next: List<Int> }

spec fn Grid.holds_only_tray(self, bodies: [Body]) -> Bool {
  (every index in @first { index < 0 or is_in_tray(bodies, index) })
    and (every index in @next { index < 0 or is_in_tray(bodies, index) })
}

fn Grid.new(bodies: [Body], tray_position: Vector) -> Grid {
  claim result.holds_only_tray(bodies)

  var grid = Grid {
    corner: tray_position - xy(cell_size * F64(columns) / 2.0, 20.0),
    first: List.filled(columns * rows, -1),
    next: List.filled(bodies.size, -1),
  }

  for index, body in bodies {
    if body.place != :tray { continue }
    cell = grid.row(body.position.y) * columns + grid.column(body.position.x)
    grid.next[index] = grid.first[cell]
    grid.first[cell] = index
  }

  grid
}

fn Grid.column(self, x: F64) -> Int { ((x - @corner.x) / cell_size).to_int_clamped(0, columns - 1) }
fn Grid.row(self, y: F64) -> Int { ((y - @corner.y) / cell_size).to_int_clamped(0, rows - 1) }

// The contacts come from the bottom of the heap up, so a push from the tray reaches the top in one
// pass.
pub fn find_contacts(bodies: [Body], tray_position: Vector) -> List<Contact> {
  claim are_in_tray(bodies, result)

  grid = Grid(bodies, tray_position)
  var contacts = List<Contact>()
  for first in grid.first {
    var index = first
    while index >= 0 {
      grid.add_contacts(index, bodies, edit contacts)
      index = grid.next[index]
    }
  }

  contacts
}

// Each pair is found by its larger piece, so that only stones have to look far.
fn Grid.add_contacts(self, index: Int, bodies: [Body], edit contacts: List<Contact>) {
  proved require @holds_only_tray(bodies) and is_in_tray(bodies, index)
  proved require are_in_tray(bodies, contacts)
  claim are_in_tray(bodies, contacts)

  center = bodies[index].position
  reach = 2.0 * bodies[index].radius + margin
  (left, right) = (@column(center.x - reach), @column(center.x + reach))
  for row in @row(center.y - reach)..=@row(center.y + reach) {
    for column in left..=right {
      var other = @first[row * columns + column]
      while other >= 0 {
        invariant are_in_tray(bodies, contacts) and (other < 0 or is_in_tray(bodies, other))

        if contact_between(index, other, bodies) is some(contact) { contacts.push(contact) }
        other = @next[other]
      }
    }
  }
}

fn contact_between(larger: Int, smaller: Int, bodies: [Body]) -> Contact? {
  a = bodies[larger]
  b = bodies[smaller]
  if a.radius < b.radius or (a.radius == b.radius and larger <= smaller) { return none }
  apart = b.position - a.position
  touching = a.radius + b.radius
  if apart.dot(apart) > (touching + margin) * (touching + margin) { return none }
  distance = apart.length()
  normal = if distance > 0.0 { apart / distance } else { xy(0.6, 0.8) }
  Contact { larger, smaller, normal, overlap: touching - distance }
}
