// Finds the room that a wrap makes for its guests, which are the optional boxes that only the
// edition has. Each takes up its width and a gap, if it starts where its line's next box should.
import ./direction { Direction }
import ./layout { Element, Pair }
import ./lone_boxes { LoneBoxes }
import ./pixels { is_at }
import ./ties { Tie }
import ./wrap

// How far the guests push each child along its line. That depends on which way the lines run, and
// on whether they start at the original's padding or at the edition's.
pub type Guests { pushes: Map<(Direction, Int), List<Int>> = Map() }

// A guest's distance from the leading edge, and the room that it would take.
data Guest { line: Int, start: Int, room: Int }

pub fn Guests.of(parent: Pair, children: [Pair], lone: LoneBoxes, attached: [Tie]) -> Guests {
  var guests = Guests {}
  gap = parent.original.wrap_gap else return guests
  if not parent.edition.children.any(box => box.is_optional) { return guests }

  gained = lone.in_edition
  flowing = List
    .filled_by(children.size, index => index)
    .filter(index => attached[index] is :wrapped(_))
    .sorted_by(index => (attached[index].seat().line, attached[index].seat().rank))
  lines = wrap.edition_lines(flowing, children, gained)[flowing.size..]
  for direction in Direction.all {
    queue = guests_in_order(gained, lines, parent.edition, direction, gap)
    for line_start in [parent.original.padding.left, direction.sides_of(parent.edition.padding).0] {
      guests.pushes[(direction, line_start)] = pushes_by(queue, flowing, attached, line_start)
    }
  }

  guests
}

pub fn Guests.push_on(self, child: Int, direction: Direction, line_start: Int) -> Int {
  if @pushes.is_empty() { return 0 }
  pushes = @pushes.get((direction, line_start)) else panic("a line starts at an edition's padding")
  pushes[child]
}

fn guests_in_order(
  gained: [read Element],
  lines: [Int],
  parent: Element,
  direction: Direction,
  gap: Int,
) -> List<Guest> {
  positions = List.filled_by(gained.size, at => at).filter(at => gained[at].is_optional)
  in_order = positions.sorted_by(at => {
    box = gained[at]
    (lines[at], direction.start_of(box, parent), box.width > 0, box.y, box.id[..])
  })

  in_order.map(at => Guest {
    line: lines[at],
    start: direction.start_of(gained[at], parent),
    room: gained[at].width + gap,
  })
}

// The guests and the flowing children are both in order, line by line.
fn pushes_by(queue: [Guest], flowing: [Int], attached: [Tie], line_start: Int) -> List<Int> {
  var pushes = List.filled(attached.size, 0), next = 0
  for index in flowing {
    seat = attached[index].seat()
    var push = if seat.previous is some(previous) { pushes[previous] } else { 0 }
    while queue.get(next) is some(guest) {
      place = line_start + seat.offset + push
      if guest.line == seat.line and is_at(guest.start, place) {
        push += guest.room
      } else if (guest.line, guest.start) > (seat.line, place) {
        break
      }

      next += 1
    }

    pushes[index] = push
  }

  pushes
}
