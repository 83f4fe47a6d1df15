// Finds the lines that a wrapping parent's children flow in, and where each belongs on its line.
import ./layout { Pair }
import ./rows { Band }

// A flowing box's part in both editions. Lines are numbered from the top.
pub data Seat {
  rank: Int,       // in the original's order
  line: Int,       // in the edition
  previous: Int?,  // the child that should be before it on that line
  gap: Int,        // from that child
  offset: Int,     // from the start of the line
}

// Returns each child's seat. One that has an anchor doesn't flow, so it has none.
pub fn seats(children: [Pair], gap: Int) -> List<Seat?> {
  flowing = List
    .filled_by(children.size, index => index)
    .filter(index => children[index].original.anchor is none)
  original_lines = rows.line_numbers(flowing.map(index => Band.of(children[index].original)))
  lines = rows.line_numbers(flowing.map(index => Band.of(children[index].edition)))
  in_order = List.filled_by(flowing.size, at => at).sorted_by(at => {
    box = children[flowing[at]].original
    (original_lines[at], box.x, box.width > 0, box.y, box.id[..])
  })

  var found = List<Seat?>(), next_seats = Map<Int, Seat>()
  found.grow_to(children.size, none)
  for rank, at in in_order {
    (index, line) = (flowing[at], lines[at])
    edit next = next_seats.get_or_insert(line, Seat { rank, line, previous: none, gap, offset: 0 })
    found[index] = Seat { ..next, rank }
    next.previous = index
    next.offset += children[index].edition.width + gap
  }

  found
}
