// Compares where each of a parent's children is with where it may be, in both directions.
import ./anchors { Goal }
import ./box_rules { has_right_padding }
import ./direction { Direction }
import ./layout { Pair }
import ./listed_places
import ./pixels { one_pixel, whole }
import ./placement { Room, Span }
import ./rows { Rows }
import ./ties { Tie }

// How a child's place looks if its parent is taken to run in one direction.
pub data Reading {
  start: Int,              // in thousandths of a pixel
  distance: Int,           // the same in whole pixels
  nearest_allowed: Int,    // in whole pixels
  nearest_if_turned: Int,  // the allowed place that's nearest to its mirror image
  fits_padding: Bool,      // it's in its place within the padding that the edition really has
  goal: Goal? = none,      // its one place, unless the list gives its places
}

fn Reading.of(parent: Pair, child: Pair, direction: Direction, allowed: [Int]) -> Reading {
  start = direction.start_of(child.edition, parent.edition)
  turned = direction.opposite().start_of(child.edition, parent.edition)
  Reading {
    start,
    distance: whole(start),
    nearest_allowed: nearest(allowed, whole(start)),
    nearest_if_turned: nearest(allowed, whole(turned)),
    fits_padding: false,
  }
}

pub fn Reading.is_exact(self) -> Bool { @distance == @nearest_allowed }

// Whether the child has done nothing wrong, though its parent's padding may have moved it.
pub fn Reading.fits(self) -> Bool { @is_exact() or @fits_padding }

pub data Place { intended: Reading, opposite: Reading }

pub fn Place.is_wrong_way(self) -> Bool { @opposite.fits() and not @intended.fits() }

pub fn Place.is_right_way(self) -> Bool { @intended.fits() and not @opposite.fits() }

// Where a report says that the child should be, in whole pixels.
pub fn Place.expected(self) -> Int {
  if @is_wrong_way() { @intended.nearest_if_turned } else { @intended.nearest_allowed }
}

fn Place.reversed(self) -> Place { Place { intended: @opposite, opposite: @intended } }

pub fn read_places(
  parent: Pair,
  children: [Pair],
  neighbors: Rows,
  attached: [Tie],
  direction: Direction,
) -> List<Place> {
  other_way = direction.opposite()
  is_resized = parent.edition.width != parent.original.width
    or children.any(child => child.edition.width != child.original.width)

  // At first, each named sibling is taken where the edition has it.
  var places = List.filled_by(children.size, index => {
    child = children[index]
    if attached[index] is :anchored(_, _) | :wrapped(_) {
      return Place {
        intended: read_attached(parent, children, child, attached[index], is_resized, direction),
        opposite: read_attached(parent, children, child, attached[index], is_resized, other_way),
      }
    }

    (row, at) = neighbors.around(index)
    neighbor = distance_to(neighbors.previous[index], parent, children, direction)
    turned_neighbor = distance_to(neighbors.previous[index], parent, children, other_way)
    Place {
      intended: read_listed(parent, child, row, at, neighbor, direction),
      opposite: read_listed(parent, child, row, at, turned_neighbor, other_way),
    }
  })

  if is_resized {
    follow_misplaced_targets(edit places, parent, children, neighbors, attached, direction)
  }

  places
}

// Reads each anchored box again if it names a sibling that's out of place, and takes that sibling
// where it should be.
fn follow_misplaced_targets(
  edit places: List<Place>,
  parent: Pair,
  children: [Pair],
  neighbors: Rows,
  attached: [Tie],
  direction: Direction,
) {
  order = ties.targets_first(attached)
  if order.is_empty() { return }

  var starts = List.filled(children.size, 0), turned_starts = List.filled(children.size, 0)
  for index in order {
    if attached[index] is :anchored(anchor, targets) {
      (child, other_way) = (children[index], direction.opposite())
      if targets.any(at => not places[at].intended.is_exact()) {
        goal = anchors.goal(child, anchor, anchors.span_of(targets, children, at => starts[at]))
        do_targets_fit = targets.all(at => places[at].intended.fits())
        places[index].intended.aim_at(goal, do_targets_fit, parent, child, direction)
      }

      if targets.any(at => not places[at].opposite.is_exact()) {
        goal =
          anchors.goal(child, anchor, anchors.span_of(targets, children, at => turned_starts[at]))
        do_targets_fit = targets.all(at => places[at].opposite.fits())
        places[index].opposite.aim_at(goal, do_targets_fit, parent, child, other_way)
      }
    }

    starts[index] = proper_start(places[index], parent, neighbors, index)
    turned_starts[index] = proper_start(places[index].reversed(), parent, neighbors, index)
  }
}

// The padding can explain the child's place only if it explains its targets' too.
fn Reading.aim_at(
  edit self,
  goal: Goal,
  do_targets_fit: Bool,
  parent: Pair,
  child: Pair,
  direction: Direction,
) {
  fits_padding = @fits_padding and do_targets_fit
  self = Reading { ..Reading.of(parent, child, direction, goal.pixels()), goal, fits_padding }
}

// Where the edition has a child or, if it's out of place, where it should be.
fn proper_start(place: Place, parent: Pair, neighbors: Rows, child: Int) -> Int {
  if place.intended.is_exact() { return place.intended.start }
  if place.intended.goal is some(goal) {
    return if goal.is_centered { place.expected() * one_pixel } else { goal.start }
  }

  (row, at) = neighbors.around(child)
  placement.unrounded(place.expected(), row, at, intended_room(parent))
}

fn read_attached(
  parent: Pair,
  children: [Pair],
  child: Pair,
  tie: Tie,
  is_resized: Bool,
  direction: Direction,
) -> Reading {
  (room, padded_room) = (intended_room(parent), actual_room(parent, direction))
  goal = if is_resized {
    goal_in(room, parent, children, child, tie, direction)
  } else {
    Goal { start: child.original.x }
  }

  reading = Reading.of(parent, child, direction, goal.pixels())
  fits_padding = padded_room != room
    and goal_in(padded_room, parent, children, child, tie, direction).pixels().has(reading.distance)
  Reading { ..reading, goal, fits_padding }
}

fn goal_in(
  room: Room,
  parent: Pair,
  children: [Pair],
  child: Pair,
  tie: Tie,
  direction: Direction,
) -> Goal {
  match tie {
    :anchored(anchor, []) => anchors.goal(child, anchor, room)
    :anchored(anchor, targets) => {
      span = anchors.span_of(
        targets,
        children,
        at => direction.start_of(children[at].edition, parent.edition),
      )
      anchors.goal(child, anchor, span)
    }
    :wrapped(seat) => Goal { start: room.start + room.start_shift + seat.offset }
    :loose | :lost => panic("the list gives this box's places")
  }
}

fn distance_to(child: Int?, parent: Pair, children: [Pair], direction: Direction) -> Int? {
  whole(direction.start_of(children[try child].edition, parent.edition))
}

fn read_listed(
  parent: Pair,
  child: Pair,
  row: [Span],
  at: Size,
  neighbor: Int?,
  direction: Direction,
) -> Reading {
  spec is_kept = direction == :left_to_right
  spec place =
    listed_places.nearest_pixel(box_rules.distance(child.edition, parent.edition, is_kept))
  claim result.is_exact()
    == listed_places.is_listed(place, row, at, box_rules.room_in(parent), neighbor)
  claim if has_right_padding(parent, is_kept) { result.fits_padding == result.is_exact() }
  claim if parent.edition.width == parent.original.width
      and every span in row { span.growth == 0 } {
    at < row.size and result.is_exact() == (place == listed_places.nearest_pixel(row[at].start))
  }

  allowed = placement.allowed_starts(row, at, intended_room(parent), neighbor)
  reading = Reading.of(parent, child, direction, allowed)
  padded = placement.allowed_starts(row, at, actual_room(parent, direction), neighbor)
  Reading { ..reading, fits_padding: padded.has(reading.distance) }
}

fn nearest(allowed: [Int], distance: Int) -> Int {
  allowed.min_by(place => (place - distance).abs()) else panic("every box has a place")
}

// The room that the parent would have if its padding were right.
fn intended_room(parent: Pair) -> Room {
  Room {
    start: parent.original.padding.left,
    end: parent.original.width - parent.original.padding.right,
    start_shift: 0,
    end_shift: parent.edition.width - parent.original.width,
  }
}

fn actual_room(parent: Pair, direction: Direction) -> Room {
  room = intended_room(parent)
  padding = parent.original.padding
  (leading, trailing) = direction.sides_of(parent.edition.padding)
  Room {
    ..room,
    start_shift: padding_change(padding.left, leading),
    end_shift: room.end_shift - padding_change(padding.right, trailing),
  }
}

// A change that's too small to be reported can't take the blame for a child's place.
fn padding_change(original: Int, edition: Int) -> Int {
  if whole(edition) == whole(original) { 0 } else { edition - original }
}
