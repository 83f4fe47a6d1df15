// Compares where each of a parent's children is with where it may be, in both directions.
import ./box_rules { has_right_padding }
import ./direction { Direction }
import ./layout { Pair }
import ./listed_places
import ./pixels { whole }
import ./placement { Room, Span }
import ./rows { Rows }

// How a child's place looks if its parent is taken to run in one direction.
pub data Reading {
  start: Int,              // in thousandths of a pixel
  distance: Int,           // the same in whole pixels
  nearest_allowed: Int,    // in whole pixels
  nearest_if_turned: Int,  // the allowed place that's nearest to its mirror image
  fits_padding: Bool,      // it's in its place within the padding that the edition really has
}

pub fn Reading.is_exact(self) -> Bool { @distance == @nearest_allowed }

// Whether the child has done nothing wrong, though its parent's padding may have moved it.
pub fn Reading.fits(self) -> Bool { @is_exact() or @fits_padding }

pub data Place { intended: Reading, opposite: Reading }

pub fn Place.is_wrong_way(self) -> Bool { @opposite.fits() and not @intended.fits() }

pub fn Place.is_right_way(self) -> Bool { @intended.fits() and not @opposite.fits() }

pub fn read_places(
  parent: Pair,
  children: [Pair],
  neighbors: Rows,
  direction: Direction,
) -> List<Place> {
  List.filled_by(children.size, index => {
    (row, at) = neighbors.around(index)
    (child, other_way) = (children[index], direction.opposite())
    neighbor = distance_to(neighbors.previous[index], parent, children, direction)
    turned_neighbor = distance_to(neighbors.previous[index], parent, children, other_way)
    Place {
      intended: read_place(parent, child, row, at, neighbor, direction),
      opposite: read_place(parent, child, row, at, turned_neighbor, other_way),
    }
  })
}

fn distance_to(child: Int?, parent: Pair, children: [Pair], direction: Direction) -> Int? {
  whole(direction.start_of(children[try child].edition, parent.edition))
}

fn read_place(
  parent: Pair,
  child: Pair,
  row: [Span],
  at: Size,
  neighbor: Int?,
  direction: Direction,
) -> Reading {
  spec is_kept = direction == :left_to_right
  spec place =
    listed_places.nearest_pixel(box_rules.distance(child.edition, parent.edition, is_kept))
  claim result.is_exact()
    == listed_places.is_listed(place, row, at, box_rules.room_in(parent), neighbor)
  claim if has_right_padding(parent, is_kept) { result.fits_padding == result.is_exact() }
  claim if parent.edition.width == parent.original.width
      and every span in row { span.growth == 0 } {
    at < row.size and result.is_exact() == (place == listed_places.nearest_pixel(row[at].start))
  }

  start = direction.start_of(child.edition, parent.edition)
  distance = whole(start)
  allowed = placement.allowed_starts(row, at, intended_room(parent), neighbor)
  turned = whole(direction.opposite().start_of(child.edition, parent.edition))
  fits_padding =
    placement.allowed_starts(row, at, actual_room(parent, direction), neighbor).has(distance)
  Reading {
    start,
    distance,
    nearest_allowed: nearest(allowed, distance),
    nearest_if_turned: nearest(allowed, turned),
    fits_padding,
  }
}

fn nearest(allowed: [Int], distance: Int) -> Int {
  allowed.min_by(place => (place - distance).abs()) else panic("every box has a place")
}

// The room that the parent would have if its padding were right.
fn intended_room(parent: Pair) -> Room {
  Room {
    start: parent.original.padding.left,
    end: parent.original.width - parent.original.padding.right,
    start_shift: 0,
    end_shift: parent.edition.width - parent.original.width,
  }
}

fn actual_room(parent: Pair, direction: Direction) -> Room {
  room = intended_room(parent)
  padding = parent.original.padding
  (leading, trailing) = direction.sides_of(parent.edition.padding)
  Room {
    ..room,
    start_shift: padding_change(padding.left, leading),
    end_shift: room.end_shift - padding_change(padding.right, trailing),
  }
}

// A change that's too small to be reported can't take the blame for a child's place.
fn padding_change(original: Int, edition: Int) -> Int {
  if whole(edition) == whole(original) { 0 } else { edition - original }
}
