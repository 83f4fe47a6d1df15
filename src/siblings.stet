// Judges where a parent's children sit. They're measured from that parent alone, so it makes no
// difference to them whether the parent is in its own place.
import ./direction { Direction }
import ./findings { Cause, Fault }
import ./layout { Padding, Pair }
import ./pixels { whole }
import ./placement { Room }
import ./rows { Rows }

// How a child's place looks if its parent is taken to run in one direction.
data Reading { actual: Int, nearest_allowed: Int }

fn Reading.is_exact(self) -> Bool { @actual == @nearest_allowed }

// Returns each child's fault, if it has one. `cause` is for a child that's placed as if the parent
// ran in the other direction.
pub fn judge(parent: Pair, children: [Pair], direction: Direction, cause: Cause) -> List<Fault?> {
  neighbors = Rows.of(children)
  List.filled_by(children.size, index => {
    intended = read_place(parent, children[index], neighbors.around(index), direction)
    if intended.is_exact() { return none }

    opposite = read_place(parent, children[index], neighbors.around(index), direction.opposite())
    position_fault(intended, opposite, direction, cause)
  })
}

fn read_place(
  parent: Pair,
  child: Pair,
  row: (List<placement.Span>, Size),
  direction: Direction,
) -> Reading {
  actual = whole(direction.start_of(child.edition, parent.edition))
  allowed = placement.allowed_starts(row.0, row.1, room_in(parent))
  nearest_allowed =
    allowed.min_by(start => (start - actual).abs()) else panic("every box has a place")
  Reading { actual, nearest_allowed }
}

fn room_in(parent: Pair) -> Room {
  Room {
    start: parent.original.padding.left,
    end: parent.original.width - parent.original.padding.right,
    start_shift: 0,
    end_shift: parent.edition.width - parent.original.width,
  }
}

fn position_fault(
  intended: Reading,
  opposite: Reading,
  direction: Direction,
  cause: Cause,
) -> Fault {
  if opposite.is_exact() {
    Fault { problem: :position(direction, intended.actual, opposite.actual), cause }
  } else {
    Fault { problem: :position(direction, intended.actual, intended.nearest_allowed) }
  }
}
