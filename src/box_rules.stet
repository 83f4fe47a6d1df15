// What README.md asks of one parent and its children, as terms for claims. Both editions are as
// the screen shows them. Apart from finding a box's row and its tie, and what optional boxes do to
// those, this shares no code with the checker.
import ./direction { Direction }
import ./layout { Element, Pair }
import ./listed_places
import ./lone_boxes { LoneBoxes }
import ./optional_rows { OptionalRows }
import ./placement { Interior }
import ./rounding_rules { is_at, nearest_pixel, noise }
import ./row_places { RowPlaces }
import ./rows { Rows }
import ./tied_places
import ./ties { Tie }

// The leading edge is the left one in a marked group, and otherwise the right one.
pub spec fn distance(child: Element, parent: Element, is_kept: Bool) -> Int {
  if is_kept { child.x } else { parent.width - child.x - child.width }
}

pub spec fn direction_of(is_kept: Bool) -> Direction {
  if is_kept { :left_to_right } else { :right_to_left }
}

// A width that's within a thousandth of a pixel of the original's hasn't changed.
pub spec fn growth_of(box: Pair) -> Int {
  change = box.edition.width - box.original.width
  if -noise <= change <= noise { 0 } else { change }
}

// A wrap that has reflowed counts as having changed its widths, and so does a row that has lost or
// gained an optional box.
pub spec fn has_same_widths(parent: Pair, children: [Pair]) -> Bool {
  not has_reflowed(parent)
    and has_no_optional_in_a_row(parent, children)
    and growth_of(parent) == 0
    and every child in children { growth_of(child) == 0 }
}

pub spec fn has_no_optional_in_a_row(parent: Pair, children: [Pair]) -> Bool {
  if LoneBoxes.of(parent) returns lone {
    if OptionalRows.of(parent, children, lone) returns optional { optional is none }
  }
}

// The parent wraps, and has lost or gained a box of its lines. The edition's anchors are ignored,
// so any box that it gains is in them.
pub spec fn has_reflowed(parent: Pair) -> Bool {
  has_lost = any child in parent.original.children {
    child.anchor is none and not has_partner(child, parent.edition)
  }

  has_gained = any child in parent.edition.children { not has_partner(child, parent.original) }
  parent.original.wrap_gap is not none and (has_lost or has_gained)
}

pub spec fn has_same_children(parent: Pair) -> Bool {
  (every child in parent.original.children { has_partner(child, parent.edition) })
    and every child in parent.edition.children { has_partner(child, parent.original) }
}

pub spec fn has_partner(child: Element, other_parent: Element) -> Bool {
  any same in other_parent.children { same.id == child.id }
}

// It doesn't matter where the parent is, or whether the child has a mark of its own. Any sibling
// that it names is taken where the edition has it.
pub spec fn is_placed(parent: Pair, children: [Pair], index: Int, is_kept: Bool) -> Bool {
  opaque
  child = children.get(index) else return false
  start = distance(child.edition, parent.edition, is_kept)
  if has_same_widths(parent, children) { return is_at(start, child.original.x) }

  if ties.find(parent, children, LoneBoxes.of(parent)) returns (found, optional) {
    match found.get(index) {
      some(:anchored(anchor, targets)) => any place: Int {
        tied_places.is_anchored_at(place, child, anchor, targets, parent, children, is_kept)
          and is_at(start, place)
      }
      some(:wrapped(seat)) => {
        line_start = parent.original.padding.left
        if optional.push_on(index, direction_of(is_kept), line_start) returns push {
          is_at(start, tied_places.seated_place(seat, parent) + push)
        }
      }
      else => is_listed_at(start, parent, children, index, is_kept)
    }
  }
}

pub spec fn is_listed_at(
  start: Int,
  parent: Pair,
  children: [Pair],
  index: Int,
  is_kept: Bool,
) -> Bool {
  (direction, interior) = (direction_of(is_kept), interior_of(parent))
  if RowPlaces.of(parent, children, LoneBoxes.of(parent)) returns list {
    if list.rows.around(index) returns row {
      if list.moved(row, direction, interior) returns moved {
        if list.optional is none or moved.size == 0 {
          return is_in_usual_list(start, parent, children, list.rows, index, is_kept)
        }

        if list.allowed(row, direction, interior) returns places {
          any place in places { is_at(start, place) }
        }
      }
    }
  }
}

// This is for a row that hasn't lost or gained an optional box.
pub spec fn is_in_usual_list(
  start: Int,
  parent: Pair,
  children: [Pair],
  neighbors: Rows,
  index: Int,
  is_kept: Bool,
) -> Bool {
  if neighbors.around(index) returns row {
    neighbor = place_before(parent, children, neighbors, index, is_kept)
    any place: Int {
      listed_places.is_listed(place, row.spans, row.at, interior_of(parent), neighbor)
        and is_at(start, place)
    }
  }
}

// Where the edition has the box that's before this child in its row.
pub spec fn place_before(
  parent: Pair,
  children: [Pair],
  neighbors: Rows,
  index: Int,
  is_kept: Bool,
) -> Int? {
  some(some(previous)) = neighbors.previous.get(index) else return none
  neighbor = children.get(previous) else return none
  distance(neighbor.edition, parent.edition, is_kept)
}

pub spec fn interior_of(parent: Pair) -> Interior {
  Interior {
    start: parent.original.padding.left,
    end: parent.original.width - parent.original.padding.right,
    start_shift: 0,
    end_shift: growth_of(parent),
  }
}

pub spec fn are_placed(parent: Pair, children: [Pair], is_kept: Bool) -> Bool {
  every index in 0..children.size { is_placed(parent, children, index, is_kept) }
}

// The child at `except` may be anywhere, unless an anchor names it, since others' places would then
// depend on its mistake.
pub spec fn are_placed_except(parent: Pair, children: [Pair], is_kept: Bool, except: Int) -> Bool {
  every index in 0..children.size {
    (index == except and not is_named(children, index))
      or is_placed(parent, children, index, is_kept)
  }
}

pub spec fn is_named(children: [Pair], index: Int) -> Bool {
  child = children.get(index) else return false
  any other in children {
    other.original.anchor is some(anchor) and anchor.to.has(child.original.id)
  }
}

pub spec fn are_targets_placed(parent: Pair, children: [Pair], is_kept: Bool) -> Bool {
  every index in 0..children.size {
    not is_named(children, index) or is_placed(parent, children, index, is_kept)
  }
}

// No two children have changed order, unless one of them is out of place.
pub spec fn are_in_order(parent: Pair, children: [Pair], is_kept: Bool) -> Bool {
  if LoneBoxes.of(parent) returns lone {
    if ties.find(parent, children, lone) returns (found, _) {
      every a in 0..children.size {
        every b in 0..children.size {
          if have_changed_order(parent, children, found, a, b, is_kept) {
            not is_placed(parent, children, a, is_kept)
              or not is_placed(parent, children, b, is_kept)
          }
        }
      }
    }
  }
}

// Two wrapped boxes have an order on any lines, and other boxes only in a row.
pub spec fn have_changed_order(
  parent: Pair,
  children: [Pair],
  found: [Tie],
  a: Int,
  b: Int,
  is_kept: Bool,
) -> Bool {
  first = children.get(a) else return false
  second = children.get(b) else return false
  if found.get(a) is some(:wrapped(seat)) and found.get(b) is some(:wrapped(later)) {
    return seat.rank < later.rank
      and (later.line < seat.line
        or (later.line == seat.line
          and is_ahead(second.edition, first.edition, parent.edition, is_kept)
          and not have_stayed(parent, first, second, is_kept)))
  }

  have_swapped(parent, first, second, is_kept)
}

pub spec fn have_swapped(parent: Pair, first: Pair, second: Pair, is_kept: Bool) -> Bool {
  (comes_before(first.original, second.original, parent.original, true)
      or ends_before(first.original, second.original))
    and comes_before(second.edition, first.edition, parent.edition, is_kept)
    and not have_stayed(parent, first, second, is_kept)
}

// Both are at the original's distances, which have them in order, so only rounding has swapped
// them.
pub spec fn have_stayed(parent: Pair, first: Pair, second: Pair, is_kept: Bool) -> Bool {
  nearest_pixel(first.original.x) <= nearest_pixel(second.original.x)
    and is_at(distance(first.edition, parent.edition, is_kept), first.original.x)
    and is_at(distance(second.edition, parent.edition, is_kept), second.original.x)
}

pub spec fn comes_before(a: Element, b: Element, parent: Element, is_kept: Bool) -> Bool {
  are_level(a, b) and is_ahead(a, b, parent, is_kept)
}

pub spec fn is_ahead(a: Element, b: Element, parent: Element, is_kept: Bool) -> Bool {
  (start, later) = (distance(a, parent, is_kept), distance(b, parent, is_kept))
  nearest_pixel(start) < nearest_pixel(later)
    and nearest_pixel(start + a.width) < nearest_pixel(later + b.width)
}

// This puts a hairline in order with a box that it touches, in the original.
pub spec fn ends_before(a: Element, b: Element) -> Bool {
  are_level(a, b)
    and nearest_pixel(a.x + a.width) <= nearest_pixel(b.x)
    and 2 * a.x + a.width < 2 * b.x + b.width
}

pub spec fn are_level(a: Element, b: Element) -> Bool {
  has_middle_in(a, b) or has_middle_in(b, a) or (a.y == b.y and a.height == b.height)
}

pub spec fn has_middle_in(box: Element, other: Element) -> Bool {
  2 * other.y < 2 * box.y + box.height < 2 * (other.y + other.height)
}

pub spec fn has_right_padding(box: Pair, is_kept: Bool) -> Bool {
  (was, now) = (box.original.padding, box.edition.padding)
  (leading, trailing) = if is_kept { (now.left, now.right) } else { (now.right, now.left) }
  nearest_pixel(leading) == nearest_pixel(was.left)
    and nearest_pixel(trailing) == nearest_pixel(was.right)
}
