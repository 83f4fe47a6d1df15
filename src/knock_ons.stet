// Decides which of a parent's children are out of place only because of another box's mistake.
import ./direction { Direction }
import ./excuses
import ./order { Standing }
import ./pixels { whole }
import ./readings { Family, Place, Reading }
import ./rows { Levels }

// Returns whether each child's place is a knock-on effect, if it's wrong. `direction` is the one
// that the children run in, rightly or not, and `as_read` has their readings in it.
pub fn find(
  family: Family,
  places: [Place],
  as_read: [Reading],
  standings: [Standing],
  direction: Direction,
) -> List<Bool> {
  excusers = List.filled_by(family.children.size, index => {
    if standings[index] is not :in_order or as_read[index].fits() { return List<Int>() }
    excusers_of(index, family, places, as_read, direction)
  })

  has_followed = excuses.settle(family.children, excusers)
  is_pushed = pushed_by_wrong_order(family, standings, direction)
  is_moved = moved_by_lone_boxes(family, places)
  List.filled_by(family.children.size, index => {
    as_read[index].fits() or has_followed[index] or is_pushed[index] or is_moved[index]
  })
}

// A box that jumps moves those that it passes and, between a wrap's lines, those that flow on.
fn pushed_by_wrong_order(
  family: Family,
  standings: [Standing],
  direction: Direction,
) -> List<Bool> {
  crossing = order.first_crossing(family, standings)
  List.filled_by(family.children.size, index => {
    standings[index] is :displaced(_, _)
      or (crossing is some(rank) and family.has_flowed_after(rank, index, direction))
  })
}

// An export can't say how a row closes up or makes room, so a missing or extra box is taken to have
// moved any sibling in its row whose place has no other cause. A missing box also takes the blame
// for the place of any sibling that names it. An optional box is no mistake, so it takes none.
fn moved_by_lone_boxes(family: Family, places: [Place]) -> List<Bool> {
  claim result.size == family.children.size
  claim if family.lone.are_all_optional() {
    every is_moved in result { not is_moved }
  }

  if family.lone.are_all_optional() { return List.filled(family.children.size, false) }

  (missing, extra) = (Levels.of(family.lone.missing()), Levels.of(family.lone.extra()))
  List.filled_by(family.children.size, index => {
    child = family.children[index]
    is_beside_one = missing.has_row_of(child.original) or extra.has_row_of(child.edition)
    family.ties[index] is :names_missing or (is_beside_one and not places[index].is_wrong_way())
  })
}

// Returns the siblings that are out of place and may have moved this child: those that it names,
// or else a neighbor that it has kept its gap from, in the direction that the children are read in.
fn excusers_of(
  child: Int,
  family: Family,
  places: [Place],
  as_read: [Reading],
  direction: Direction,
) -> List<Int> {
  children = family.children
  (previous, right_gap) = match family.ties[child] {
    :anchored(_, targets) | :names_optional(targets) =>
      return targets.filter(at => not places[at].intended.is_exact)
    :names_missing => return []  // The missing sibling takes the blame.
    :wrapped(seat) => {
      before = seat.previous else return []
      if family.has_optional_between(before, child, direction) { return [] }
      (before, seat.gap)
    }
    :loose => {
      before = family.row_places.rows.previous[child] else return []
      neighbor = children[before].original
      (before, children[child].original.x - neighbor.x - neighbor.width)
    }
  }

  gap = as_read[child].start - as_read[previous].start - children[previous].edition.width
  growth = family.row_places.optional?.growth_between(previous, child, direction) else 0
  has_kept_gap = whole(gap) == whole(right_gap) or whole(gap) == whole(right_gap + growth)
  if has_kept_gap and not as_read[previous].is_exact { [previous] } else { [] }
}
