// Judges where a parent's children sit. They're measured from that parent alone, so it makes no
// difference to them whether the parent is in its own place.
import ./direction { Direction }
import ./findings { Cause, Fault, Problem }
import ./layout { Pair }
import ./order
import ./pixels { whole }
import ./placement { Room, Span }
import ./rows { Rows }

// How a child's place looks if its parent is taken to run in one direction.
data Reading {
  start: Int,            // in thousandths of a pixel
  nearest_allowed: Int,  // in whole pixels
  fits_padding: Bool,    // it's in its place within the padding that the edition really has
}

fn Reading.is_exact(self) -> Bool { whole(@start) == @nearest_allowed }

// Whether the child has done nothing wrong, though its parent's padding may have moved it.
fn Reading.fits(self) -> Bool { @is_exact() or @fits_padding }

data Place { intended: Reading, opposite: Reading }

fn Place.is_wrong_way(self) -> Bool { @opposite.fits() and not @intended.fits() }

// Returns each child's fault, if it has one. `cause` is for a child that's placed as if the parent
// ran in the other direction.
pub fn judge(parent: Pair, children: [Pair], direction: Direction, cause: Cause) -> List<Fault?> {
  neighbors = Rows.of(children)
  places = List.filled_by(children.size, index => {
    (row, at) = neighbors.around(index)
    Place {
      intended: read_place(parent, children[index], row, at, direction),
      opposite: read_place(parent, children[index], row, at, direction.opposite()),
    }
  })

  is_misplaced = places.map(place => not place.intended.fits())
  standings = order.standings(parent, children, direction, is_misplaced)
  List.filled_by(children.size, index => {
    place = places[index]
    if standings[index] is :jumped(over, belongs_before) {
      problem = Problem.order(children[over].original.id, belongs_before)
      return Fault { problem, cause: if place.is_wrong_way() { cause } else { none } }
    }

    if place.intended.is_exact() { return none }

    is_knock_on = standings[index] is :displaced
      or place.intended.fits()
      or is_pushed_by_a_mistake(index, children, neighbors, places)
    Fault { ..position_fault(place, direction, cause), is_knock_on }
  })
}

fn read_place(parent: Pair, child: Pair, row: [Span], at: Size, direction: Direction) -> Reading {
  start = direction.start_of(child.edition, parent.edition)
  allowed = placement.allowed_starts(row, at, intended_room(parent))
  nearest_allowed =
    allowed.min_by(place => (place - whole(start)).abs()) else panic("every box has a place")

  fits_padding = placement.allowed_starts(row, at, actual_room(parent, direction)).has(whole(start))
  Reading { start, nearest_allowed, fits_padding }
}

// The room that the parent would have if its padding were right.
fn intended_room(parent: Pair) -> Room {
  Room {
    start: parent.original.padding.left,
    end: parent.original.width - parent.original.padding.right,
    start_shift: 0,
    end_shift: parent.edition.width - parent.original.width,
  }
}

fn actual_room(parent: Pair, direction: Direction) -> Room {
  room = intended_room(parent)
  padding = parent.original.padding
  (leading, trailing) = direction.sides_of(parent.edition.padding)
  Room {
    ..room,
    start_shift: padding_change(padding.left, leading),
    end_shift: room.end_shift - padding_change(padding.right, trailing),
  }
}

// A change that's too small to be reported can't take the blame for a child's place.
fn padding_change(original: Int, edition: Int) -> Int {
  if whole(edition) == whole(original) { 0 } else { edition - original }
}

// Whether the child has kept its gap from a neighbor that's out of place.
fn is_pushed_by_a_mistake(child: Int, children: [Pair], neighbors: Rows, places: [Place]) -> Bool {
  previous = neighbors.previous[child] else return false
  neighbor = children[previous]
  original_gap = children[child].original.x - neighbor.original.x - neighbor.original.width
  gap = places[child].intended.start - places[previous].intended.start - neighbor.edition.width
  not places[previous].intended.is_exact() and whole(gap) == whole(original_gap)
}

fn position_fault(place: Place, direction: Direction, cause: Cause) -> Fault {
  actual = whole(place.intended.start)
  if place.is_wrong_way() {
    Fault { problem: :position(direction, actual, place.opposite.nearest_allowed), cause }
  } else {
    Fault { problem: :position(direction, actual, place.intended.nearest_allowed) }
  }
}
