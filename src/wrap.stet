// Finds the lines that a wrapping parent's children flow in, and where each belongs on its line.
import ./layout { Pair }
import ./lone_boxes { LoneBoxes }
import ./rows { Band }

// A flowing box's part in both editions. Lines are numbered from the top.
pub data Seat {
  rank: Int,  // in the original's order
  original_line: Int,
  line: Int,       // in the edition
  previous: Int?,  // the child that should be before it on that line
  gap: Int,        // from that child
  offset: Int,     // from the start of the line, before any optional box pushes it
}

pub data Lines {
  seats: List<Seat?>,     // each child's. One that has an anchor doesn't flow, so it has none.
  flowing: List<Int>,     // the children that have a seat
  lone_lines: List<Int>,  // the line of each of the edition's lone boxes
}

pub fn Lines.of(children: [Pair], lone: LoneBoxes, gap: Int) -> Lines {
  claim result.seats.size == children.size
  claim every index, seat in result.seats {
    (seat is none) == (children[index].original.anchor is not none)
  }

  // A box starts its line, or else is `gap` after an earlier one that's on it.
  claim every seat in result.seats {
    if seat is some(own) { follows_previous(own, result.seats, children, gap) }
  }

  // Each box is clear of all the earlier ones on its line.
  claim if gap >= 0 { are_apart(result.seats, children, gap) }

  // If nothing has moved up or down, come or gone, the lines are the original's.
  claim if has_same_levels(children, lone) {
    every a, first in result.seats {
      every b, second in result.seats {
        if first is some(one) and second is some(other) {
          is_read_first(one, other, children[a].original.x, children[b].original.x)
        }
      }
    }
  }

  flowing = List
    .filled_by(children.size, index => index)
    .filter(index => children[index].original.anchor is none)

  // A box joins its line even if the other edition lacks it.
  original_lines = rows.line_numbers(
    flowing.map(index => Band.of(children[index].original))
      + lone.in_original.filter(box => box.anchor is none).map(box => Band.of(box))
  )
  lines = rows.line_numbers(
    flowing.map(index => Band.of(children[index].edition))
      + lone.in_edition.map(box => Band.of(box))
  )
  prove if has_same_levels(children, lone) { lines == original_lines }
  in_order = List.filled_by(flowing.size, at => at).sorted_by(at => {
    box = children[flowing[at]].original
    (original_lines[at], box.x, box.width > 0, box.y, box.id[..])
  })

  prove every a in 0..in_order.size {
    every b in a + 1..in_order.size {
      original_lines[in_order[a]] < original_lines[in_order[b]]
        or (original_lines[in_order[a]] == original_lines[in_order[b]]
          and children[flowing[in_order[a]]].original.x
            <= children[flowing[in_order[b]]].original.x)
    }
  }

  prove flowing.all_distinct(index => index)
  var found = List<Seat?>(), line_ends = Map<Int, (Int?, Int)>()  // the last box, and what's used
  found.grow_to(children.size, none)
  for rank, at in in_order {
    invariant every done in 0..rank { found[flowing[in_order[done]]] is not none }
    invariant every index, seat in found {
      if seat is some(taken) {
        0 <= taken.rank < rank
          and flowing[in_order[taken.rank]] == index
          and taken.line == lines[in_order[taken.rank]]
      }
    }

    invariant every line, (last, used) in line_ends {
      last is some(before)
        and found.get(before) is some(some(seat))
        and seat.line == line
        and used == seat.offset + children[before].edition.width + gap
    }

    invariant every seat in found {
      if seat is some(own) { follows_previous(own, found, children, gap) }
    }

    invariant if gap >= 0 {
      are_apart(found, children, gap) and every index, seat in found {
        if seat is some(own) {
          line_ends.get(own.line) is some((_, used))
            and own.offset + children[index].edition.width + gap <= used
        }
      }
    }

    (index, line) = (flowing[at], lines[at])
    prove found[index] is none
    (previous, offset) = line_ends.get(line) else (none, 0)
    found[index] = Seat { rank, original_line: original_lines[at], line, previous, gap, offset }
    line_ends[line] = (index, offset + children[index].edition.width + gap)
  }

  prove every index, child in children { flowing.has(index) == (child.original.anchor is none) }
  prove every at in 0..flowing.size { found[flowing[at]] is not none }
  Lines { seats: found, lone_lines: copy lines[flowing.size..], flowing }
}

pub fn Lines.seat(self, child: Int) -> Seat { @seats[child] else panic("a flowing box has a seat") }

pub spec fn follows_previous(seat: Seat, all: [Seat?], children: [Pair], gap: Int) -> Bool {
  index = seat.previous else return seat.offset == 0
  all.get(index) is some(some(before))
    and children.get(index) is some(child)
    and before.line == seat.line
    and before.rank < seat.rank
    and seat.offset == before.offset + child.edition.width + gap
}

pub spec fn are_apart(all: [Seat?], children: [Pair], gap: Int) -> Bool {
  every index, child in children {
    every later in all {
      if all.get(index) is some(some(first))
          and later is some(second)
          and first.line == second.line
          and first.rank < second.rank {
        first.offset + child.edition.width + gap <= second.offset
      }
    }
  }
}

pub spec fn has_same_levels(children: [Pair], lone: LoneBoxes) -> Bool {
  lone.in_edition.size == 0
    and (every box in lone.in_original { box.anchor is not none })
    and every child in children {
      child.edition.y == child.original.y and child.edition.height == child.original.height
    }
}

// If the first is earlier in the order, it's on a higher line, or else it was no further right.
pub spec fn is_read_first(first: Seat, second: Seat, first_x: Int, second_x: Int) -> Bool {
  first.rank >= second.rank
    or first.line < second.line
    or (first.line == second.line and first_x <= second_x)
}
