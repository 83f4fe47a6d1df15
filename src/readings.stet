// Compares where each of a parent's children is with where it may be, in both directions.
import ./anchors { Target }
import ./box_rules { are_targets_placed, has_right_padding, is_placed }
import ./direction { Direction }
import ./layout { Pair }
import ./lone_boxes { LoneBoxes }
import ./optional_lines { OptionalLines }
import ./pixels { is_at_any, whole }
import ./placement { Interior }
import ./rounding_rules
import ./row_places { RowPlaces }
import ./rows { Row }
import ./tied_places
import ./ties { Tie }

// How a child's place looks if its parent is taken to run in one direction.
pub data Reading {
  start: Int,
  is_exact: Bool,  // it's at an allowed place
  nearest_allowed: Int,
  nearest_if_turned: Int,  // the allowed place that's nearest to its mirror image
  is_carried: Bool,        // its parent's padding is wrong, and has put it here
}

fn Reading.of(parent: Pair, child: Pair, direction: Direction, allowed: [Int]) -> Reading {
  claim result.start == direction.start_of(child.edition, parent.edition) and not result.is_carried
  claim result.is_exact == any place in allowed { rounding_rules.is_at(result.start, place) }

  start = direction.start_of(child.edition, parent.edition)
  turned = direction.opposite().start_of(child.edition, parent.edition)
  Reading {
    start,
    is_exact: is_at_any(start, allowed),
    nearest_allowed: nearest(allowed, start),
    nearest_if_turned: nearest(allowed, turned),
    is_carried: false,
  }
}

// Whether the child has done nothing wrong, though its parent's mistake may have moved it.
pub fn Reading.fits(self) -> Bool { @is_exact or @is_carried }

pub data Place { intended: Reading, opposite: Reading }

pub fn Place.is_wrong_way(self) -> Bool { @opposite.fits() and not @intended.fits() }

pub fn Place.is_right_way(self) -> Bool { @intended.fits() and not @opposite.fits() }

// Where a report says that the child should be.
pub fn Place.expected(self) -> Int {
  if @is_wrong_way() { @intended.nearest_if_turned } else { @intended.nearest_allowed }
}

// Where the edition has the child or, if it's out of place, where it should be.
fn Place.proper_start(self) -> Int {
  if @intended.is_exact { @intended.start } else { @expected() }
}

// A parent, the children that both editions have, and what places each of those.
pub type Family {
  pub readonly parent: Pair,
  pub readonly children: [Pair],
  pub readonly lone: LoneBoxes,
  pub readonly row_places: RowPlaces,
  pub readonly ties: List<Tie>,
  optional_lines: OptionalLines,
  is_resized: Bool,  // a width has changed, or a box that has come or gone counts as that
}
  claim @ties.size == @children.size
  claim LoneBoxes.of(@parent) returns _ and identical(@lone, LoneBoxes.of(@parent))
  claim ties.find(@parent, @children, @lone) returns _
    and identical((@ties, @optional_lines), ties.find(@parent, @children, @lone))
  claim RowPlaces.of(@parent, @children, @lone) returns _
    and identical(@row_places, RowPlaces.of(@parent, @children, @lone))
  claim @is_resized != box_rules.has_same_widths(@parent, @children)

pub fn Family.of(parent: Pair, children: [Pair]) -> Family {
  claim identical(result.parent, parent) and identical(result.children, children)

  lone = LoneBoxes.of(parent)
  row_places = RowPlaces.of(parent, children, lone)
  is_resized = has_reflowed(parent, lone)
    or row_places.optional is not none
    or parent.growth() != 0
    or children.any(child => child.growth() != 0)
  (found, optional_lines) = ties.find(parent, children, lone)
  Family { parent, children, lone, row_places, ties: found, optional_lines, is_resized }
}

// Whether the parent wraps, and has a lone box in its lines.
fn has_reflowed(parent: Pair, lone: LoneBoxes) -> Bool {
  claim if lone.in_original.is_empty() and lone.in_edition.is_empty() { not result }

  parent.original.wrap_gap is not none
    and (not lone.in_edition.is_empty() or lone.in_original.any(box => box.anchor is none))
}

pub fn Family.read_places(self, direction: Direction) -> List<Place> {
  spec is_kept = direction == :left_to_right
  claim result.size == @children.size

  // A child is exact just when it's in its place, unless a named sibling is out of place.
  claim if are_targets_placed(@parent, @children, is_kept)
      or every place in result { place.intended.is_exact } {
    every index, place in result {
      place.intended.is_exact == is_placed(@parent, @children, index, is_kept)
    }
  }

  claim if are_targets_placed(@parent, @children, not is_kept) {
    every index, place in result {
      place.opposite.is_exact == is_placed(@parent, @children, index, not is_kept)
    }
  }

  claim every index, place in result {
    if @ties[index].targets().is_empty() {
      place.intended.is_exact == is_placed(@parent, @children, index, is_kept)
    }
  }

  claim if has_right_padding(@parent, is_kept) {
    every place in result { place.intended.fits() == place.intended.is_exact }
  }

  var places = List.filled_by(@children.size, index => @read_child(index, direction))
  order = ties.targets_first(@ties)
  if order.is_empty() or not @is_resized { return places }

  // A named sibling that's out of place is taken where it should be, so its own place comes first.
  var starts = List.filled(places.size, 0), turned_starts = List.filled(places.size, 0)
  for index in order {
    invariant places.size == @children.size
    invariant if are_targets_placed(@parent, @children, is_kept)
        or every place in places { place.intended.is_exact } {
      every at, place in places {
        place.intended.is_exact == is_placed(@parent, @children, at, is_kept)
      }
    }

    invariant if are_targets_placed(@parent, @children, not is_kept) {
      every at, place in places {
        place.opposite.is_exact == is_placed(@parent, @children, at, not is_kept)
      }
    }

    invariant every at, place in places {
      if @ties[at].targets().is_empty() {
        place.intended.is_exact == is_placed(@parent, @children, at, is_kept)
      }
    }

    invariant if has_right_padding(@parent, is_kept) {
      every place in places { place.intended.fits() == place.intended.is_exact }
    }

    (intended, opposite) = (
      @follow_targets(index, at => places[at].intended, starts, direction),
      @follow_targets(index, at => places[at].opposite, turned_starts, direction.opposite()),
    )
    prove if are_targets_placed(@parent, @children, not is_kept) {
      every target in @ties[index].targets() { places[target].opposite.is_exact }
    }

    places[index] = Place { intended, opposite }
    starts[index] = places[index].proper_start()
    turned_starts[index] = Place { intended: opposite, opposite: intended }.proper_start()
  }

  places
}

// This takes any named sibling where the edition has it.
fn Family.read_child(self, index: Int, direction: Direction) -> Place {
  spec is_kept = direction == :left_to_right
  claim result.intended.is_exact == is_placed(@parent, @children, index, is_kept)
  claim result.opposite.is_exact == is_placed(@parent, @children, index, not is_kept)
  claim if has_right_padding(@parent, is_kept) {
    result.intended.fits() == result.intended.is_exact
  }

  if @ties[index] is :anchored(_, _) | :wrapped(_) {
    return @read_both_ways(
      index,
      direction,
      (way, interior) => @places_of_tied(interior, index, way),
    )
  }

  row = @row_places.rows.around(index)
  @read_both_ways(index, direction, (way, interior) => @places_of_listed(interior, row, way))
}

fn Family.places_of_listed(self, interior: Interior, row: Row, direction: Direction) -> List<Int> {
  claim every index: Int {
    every start: Int {
      if interior == box_rules.interior_of(@parent)
          and @row_places.rows.around(index) returns _
          and identical(row, @row_places.rows.around(index)) {
        box_rules.is_listed_at(start, @parent, @children, index, direction == :left_to_right)
          == any place in result { rounding_rules.is_at(start, place) }
      }
    }
  }

  @row_places.allowed(row, direction, interior)
}

fn Family.read_both_ways(
  self,
  index: Int,
  direction: Direction,
  places: fn(Direction, Interior) -> List<Int>,
) -> Place {
  Place {
    intended: @read_one_way(index, direction, places),
    opposite: @read_one_way(index, direction.opposite(), places),
  }
}

// Tries the child's places inside the padding that its parent should have, and then inside the
// padding that it has. If no width has changed, it should be at the original's distance.
fn Family.read_one_way(
  self,
  index: Int,
  direction: Direction,
  places: fn(Direction, Interior) -> List<Int>,
) -> Reading {
  claim if has_right_padding(@parent, direction == :left_to_right) { not result.is_carried }

  child = @children[index]
  (intended, actual) = (intended_interior(@parent), actual_interior(@parent, direction))
  allowed: List<Int> = if @is_resized { places(direction, intended) } else { [child.original.x] }
  reading = Reading.of(@parent, child, direction, allowed)
  is_carried = actual != intended and is_at_any(reading.start, places(direction, actual))
  Reading { ..reading, is_carried }
}

// Whether an optional box has taken room in a wrap between these two children.
pub fn Family.has_optional_between(self, first: Int, second: Int, direction: Direction) -> Bool {
  line_start = @parent.original.padding.left
  @optional_lines.push_on(first, direction, line_start)
    != @optional_lines.push_on(second, direction, line_start)
}

// Whether the child comes after this rank in a wrap, and is where the edition's lines put it, even
// if no width has changed.
pub fn Family.has_flowed_after(self, rank: Int, index: Int, direction: Direction) -> Bool {
  start = direction.start_of(@children[index].edition, @parent.edition)
  @ties[index] is :wrapped(seat)
    and seat.rank > rank
    and is_at_any(start, @places_of_tied(intended_interior(@parent), index, direction))
}

fn Family.places_of_tied(self, interior: Interior, index: Int, direction: Direction) -> List<Int> {
  claim every place: Int {
    if interior == box_rules.interior_of(@parent) {
      result.has(place) == match @ties[index] {
        :anchored(anchor, targets) => tied_places.is_anchored_at(
          place,
          @children[index],
          anchor,
          targets,
          @parent,
          @children,
          direction == :left_to_right,
        )
        :wrapped(seat) => place
          == tied_places.seated_place(seat, @parent)
            + @optional_lines.push_on(index, direction, @parent.original.padding.left)
        :loose | :names_missing | :names_optional(_) => false
      }
    }
  }

  // An anchored or wrapped box is in place at these, and nowhere else.
  claim if @is_resized and interior == box_rules.interior_of(@parent) {
    is_kept = direction == :left_to_right
    start = box_rules.distance(@children[index].edition, @parent.edition, is_kept)
    is_placed(@parent, @children, index, is_kept)
      == any place in result { rounding_rules.is_at(start, place) }
  }

  match @ties[index] {
    :anchored(anchor, []) => anchors.places(@children[index], anchor, Target.of_parent(interior))
    :anchored(anchor, targets) => {
      starts = targets.map(at => direction.start_of(@children[at].edition, @parent.edition))
      target = Target.of_siblings(targets, @children, starts)
      spec was = tied_places.original_span(targets, @children)
      prove (was.0 + target.start_shift, was.1 + target.end_shift)
        == tied_places.edition_span(targets, @parent, @children, direction == :left_to_right)
      anchors.places(@children[index], anchor, target)
    }
    :wrapped(seat) => {
      line_start = interior.start + interior.start_shift
      [line_start + seat.offset + @optional_lines.push_on(index, direction, line_start)]
    }
    :loose | :names_missing | :names_optional(_) => panic("the list gives this box's places")
  }
}

// Reads a child again if it names a sibling that's out of place. `starts` has where each should be.
fn Family.follow_targets(
  self,
  index: Int,
  reading_of: fn(Int) -> Reading,
  starts: [Int],
  direction: Direction,
) -> Reading {
  :anchored(anchor, targets) = @ties[index] else return reading_of(index)
  if targets.all(at => reading_of(at).is_exact) { return reading_of(index) }

  child = @children[index]
  allowed = anchors.places(
    child,
    anchor,
    Target.of_siblings(targets, @children, targets.map(at => starts[at])),
  )
  is_carried = reading_of(index).is_carried and targets.all(at => reading_of(at).fits())
  Reading { ..Reading.of(@parent, child, direction, allowed), is_carried }
}

fn nearest(allowed: [Int], distance: Int) -> Int {
  allowed.min_by(place => (whole(place) - whole(distance)).abs())
    else panic("every box has a place")
}

// The interior that the parent would have if its padding were right.
fn intended_interior(parent: Pair) -> Interior {
  Interior {
    start: parent.original.padding.left,
    end: parent.original.width - parent.original.padding.right,
    start_shift: 0,
    end_shift: parent.growth(),
  }
}

fn actual_interior(parent: Pair, direction: Direction) -> Interior {
  interior = intended_interior(parent)
  padding = parent.original.padding
  (leading, trailing) = direction.sides_of(parent.edition.padding)
  Interior {
    ..interior,
    start_shift: padding_change(padding.left, leading),
    end_shift: interior.end_shift - padding_change(padding.right, trailing),
  }
}

// A change that's too small to be reported can't take the blame for a child's place.
fn padding_change(original: Int, edition: Int) -> Int {
  if whole(edition) == whole(original) { 0 } else { edition - original }
}
