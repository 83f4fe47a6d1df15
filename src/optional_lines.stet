// Finds the room that a wrap's lines make for the optional boxes that only the edition has. Each
// takes up its width and a gap, if it starts where its line's next box should.
import ./direction { Direction }
import ./layout { Element, Pair }
import ./lone_boxes { LoneBoxes, OptionalBox }
import ./pixels { is_at }
import ./wrap { Lines }

// How far those boxes push each child along its line. That depends on which way the lines run, and
// on whether they start at the original's padding or at the edition's.
pub type OptionalLines { pushes: Map<(Direction, Int), List<Int>> }

// Nothing is pushed.
pub fn OptionalLines.new() -> OptionalLines { OptionalLines { pushes: Map() } }

pub fn OptionalLines.of(parent: Pair, lone: LoneBoxes, lines: Lines, gap: Int) -> OptionalLines {
  var found = OptionalLines.new()
  if not lone.in_edition.any(box => box.is_optional) { return found }

  flowing = lines.flowing.sorted_by(index => (lines.seat(index).line, lines.seat(index).rank))
  for direction in Direction.all {
    queue = optional_boxes(lone.in_edition, lines.lone_lines, parent.edition, direction, gap)
    for line_start in [parent.original.padding.left, direction.sides_of(parent.edition.padding).0] {
      found.pushes[(direction, line_start)] = pushes_by(queue, flowing, lines, line_start)
    }
  }

  found
}

pub fn OptionalLines.push_on(self, child: Int, direction: Direction, line_start: Int) -> Int {
  if @pushes.is_empty() { return 0 }
  pushes = @pushes.get((direction, line_start)) else panic("a line starts at an edition's padding")
  pushes[child]
}

// Returns them in order, each with its line. Their starts are from the leading edge.
fn optional_boxes(
  lone: [read Element],
  lines: [Int],
  parent: Element,
  direction: Direction,
  gap: Int,
) -> List<(Int, OptionalBox)> {
  positions = List.filled_by(lone.size, at => at).filter(at => lone[at].is_optional)
  in_order = positions.sorted_by(at => {
    box = lone[at]
    (lines[at], direction.start_of(box, parent), box.width > 0, box.y, box.id[..])
  })

  in_order.map(at => {
    start = direction.start_of(lone[at], parent)
    (lines[at], OptionalBox { start, width: lone[at].width, gap })
  })
}

// The optional boxes and the flowing children are both in order, line by line.
fn pushes_by(
  queue: [(Int, OptionalBox)],
  flowing: [Int],
  lines: Lines,
  line_start: Int,
) -> List<Int> {
  var pushes = List.filled(lines.seats.size, 0), next = 0
  for index in flowing {
    seat = lines.seat(index)
    var push = if seat.previous is some(previous) { pushes[previous] } else { 0 }
    while queue.get(next) is some((line, box)) {
      place = line_start + seat.offset + push
      if line == seat.line and is_at(box.start, place) {
        push += box.footprint()
      } else if (line, box.start) > (seat.line, place) {
        break
      }

      next += 1
    }

    pushes[index] = push
  }

  pushes
}
