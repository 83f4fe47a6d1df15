// Judges where a parent's children sit. They're measured from that parent alone, so it makes no
// difference to them whether the parent is in its own place.
import ./box_rules { are_in_order, are_placed, are_targets_placed, has_right_padding, is_placed }
import ./details
import ./direction { Direction }
import ./excuses
import ./findings { Cause, Fault, Problem }
import ./layout { Element, Pair }
import ./order
import ./pixels { whole }
import ./readings { Family, Place, Reading }
import ./rows { Levels }

pub data Verdict {
  placements: List<Fault?>,  // what's wrong with each child's place
  reversal: Fault?,          // the parent's fault, if it lays its children out the wrong way
  shows_direction: Bool,     // the children are as only the intended direction would put them
}

// If any child has a fault, then one has a fault that's no knock-on effect.
pub spec fn has_a_culprit(placements: [Fault?]) -> Bool {
  (every placement in placements { placement is none })
    or any placement in placements { placement is some(fault) and not fault.is_knock_on }
}

spec fn names_a_sibling(child: Pair) -> Bool {
  child.original.anchor is some(anchor) and anchor.to.size > 0
}

// `cause` is for whatever is placed as if the parent ran in the other direction.
pub fn judge(family: Family, direction: Direction, cause: Cause) -> Verdict {
  spec parent = family.parent
  spec children = family.children
  spec is_kept = direction == :left_to_right
  spec is_sound = has_right_padding(parent, is_kept)
    and are_in_order(parent, children, is_kept)
    and are_targets_placed(parent, children, is_kept)
  claim result.placements.size == children.size

  // A child that's out of place never passes.
  claim if every fault in result.placements { fault is none } {
    are_placed(parent, children, is_kept, -1)
  }

  claim every index, fault in result.placements {
    if are_targets_placed(parent, children, is_kept) or not names_a_sibling(children[index]) {
      fault is not none or is_placed(parent, children, index, is_kept)
    }
  }

  // One that's in its place is never flagged because a sibling is out of place. In a wrap it can
  // be, if it has passed several that are.
  claim every only: Int {
    if is_sound
        and (parent.original.wrap_gap is none or are_placed(parent, children, is_kept, only)) {
      every index, fault in result.placements {
        fault is none or not is_placed(parent, children, index, is_kept)
      }
    }
  }

  // If at most one child is out of place, it's neither its parent's fault nor a knock-on effect.
  claim every only: Int {
    if is_sound and are_placed(parent, children, is_kept, only) {
      result.reversal is none
        and if result.placements.get(only) is some(some(fault)) { not fault.is_knock_on }
    }
  }

  // If the padding and all the children are right for the other direction, and the padding shows
  // it, no child is blamed as misplaced.
  claim if not has_right_padding(parent, is_kept)
      and has_right_padding(parent, not is_kept)
      and are_placed(parent, children, not is_kept, -1) {
    every placement in result.placements {
      if placement is some(fault) { fault.is_knock_on or fault.problem is :order(_, _) }
    }
  }

  claim if result.reversal is some(fault) { not fault.is_knock_on }

  // Unless the parent is at fault, its children's faults are never all knock-on effects.
  claim if has_right_padding(parent, is_kept) and result.reversal is none {
    has_a_culprit(result.placements)
  }

  places = family.read_places(direction)
  is_misplaced = places.map(place => not place.intended.fits())
  standings = order.standings(family, direction, is_misplaced)

  prove every only: Int {
    if is_sound
        and (parent.original.wrap_gap is none or are_placed(parent, children, is_kept, only)) {
      order.blames_the_misplaced(standings, is_misplaced)
    }
  }

  has_reversed_padding = details.padding_shows_direction(family.parent, direction.opposite())

  // A box that jumps between a wrap's lines can push all the others onto their mirror images, and
  // then only their order shows the direction.
  crossing = order.first_crossing(family, standings)
  shows_direction = places.any(place => place.is_right_way())
    or (crossing is not none
      and not has_reversed_padding
      and order.flows_in(family, standings, direction))

  // One child on the wrong side is its own mistake, unless the parent's padding runs that way too.
  needed = if has_reversed_padding { 1 } else { 2 }
  if not shows_direction and places.count(place => place.is_wrong_way()) >= needed {
    prove every only: Int {
      not (is_sound and are_placed(parent, children, is_kept, only))
    } by {
      counts_at_most_one(places, place => place.is_wrong_way(), only)
    }

    changes_order = standings.any(standing => standing is not :in_order)
    return Verdict {
      placements: placements_in_reversed(family, places, direction, cause),
      reversal: Fault { problem: :reversed_children(direction, changes_order), cause },
      shows_direction,
    }
  }

  as_read = places.map(place => place.intended)
  excusers = List.filled_by(family.children.size, index => {
    if standings[index] is not :in_order or as_read[index].fits() { return List<Int>() }
    excusers_of(index, family, places, as_read, direction)
  })

  is_excused = excuses.settle(family.children, excusers)
  placements = List.filled_by(family.children.size, index => {
    place = places[index]
    if standings[index] is :jumped(over, belongs_before) {
      problem = Problem.order(family.children[over].original.id, belongs_before)
      return Fault { problem, cause: if place.is_wrong_way() { cause } else { none } }
    }

    is_pushed = standings[index] is :displaced(_, _)
      or (crossing is some(rank) and family.has_flowed_after(rank, index, direction))
    is_knock_on = is_pushed or place.intended.fits() or is_excused[index]
    position_fault(place, direction, cause, is_knock_on)
  })

  prove every only in 0..children.size {
    if is_sound and are_placed(parent, children, is_kept, only) and crossing is not none {
      standings[only] is :jumped(_, _)
    }
  }

  prove every only in 0..children.size {
    if is_sound
        and are_placed(parent, children, is_kept, only)
        and not places[only].intended.is_exact {
      standings[only] is not :displaced(_, _)
        and placements[only] is some(fault)
        and not fault.is_knock_on
    }
  }

  Verdict { placements, reversal: none, shows_direction }
}

// An export can't say how a row closes up or makes room, so a missing or extra box is taken to have
// moved any sibling in its row whose place has no other cause. A missing box also takes the
// blame for the place of any sibling that names it.
pub fn Verdict.excuse_rows_of(
  edit self,
  missing: [read Element],
  extra: [read Element],
  children: [Pair],
) {
  claim if missing.is_empty() and extra.is_empty() { identical(self, old self) }

  // No fault is lost, and none is added.
  claim @reversal == old @reversal and @placements.size == old @placements.size
  claim every index, fault in @placements { (fault is none) == ((old @placements)[index] is none) }

  if missing.is_empty() and extra.is_empty() { return }

  (vacated, invaded) = (Levels.of(missing), Levels.of(extra))
  missing_ids = Set.of(missing.map(box => box.id[..]))
  for index, child in children {
    edit fault = @placements[index] else continue
    if fault.problem is not :position(_, _, _) { continue }

    names_one = child.original.anchor is some(anchor) and anchor.to.any(id => missing_ids.has(id))
    is_beside_one = vacated.has_row_of(child.original) or invaded.has_row_of(child.edition)
    if names_one or (is_beside_one and fault.cause is none) { fault.is_knock_on = true }
  }
}

proof fn counts_at_most_one<T: Exact>(items: [T], is_counted: fn(T) -> Bool, only: Int) {
  claim if every index, item in items { index == only or not is_counted(item) } {
    items.count(is_counted) <= if 0 <= only < items.size { 1 } else { 0 }
  }
}

// In a parent that runs the wrong way, a child is blamed only if it's out of place for that way
// too.
fn placements_in_reversed(
  family: Family,
  places: [Place],
  direction: Direction,
  cause: Cause,
) -> List<Fault?> {
  claim result.size == family.children.size
  claim every index, fault in result { (fault is none) == places[index].intended.is_exact }

  (children, as_read) = (family.children, places.map(place => place.opposite))
  excusers = List.filled_by(children.size, index => {
    if as_read[index].fits() { return List<Int>() }
    excusers_of(index, family, places, as_read, direction.opposite())
  })

  is_excused = excuses.settle(children, excusers)
  List.filled_by(children.size, index => {
    is_knock_on = as_read[index].fits() or is_excused[index]
    position_fault(places[index], direction, cause, is_knock_on)
  })
}

// Returns the siblings that are out of place and may have moved this child: those that it names,
// or else a neighbor that it has kept its gap from, in the direction that the children are read in.
fn excusers_of(
  child: Int,
  family: Family,
  places: [Place],
  as_read: [Reading],
  direction: Direction,
) -> List<Int> {
  children = family.children
  (previous, right_gap) = match family.ties[child] {
    :anchored(_, targets) | :names_optional(targets) =>
      return targets.filter(at => not places[at].intended.is_exact)
    :names_missing => return []  // The missing sibling excuses it later.
    :wrapped(seat) => {
      before = seat.previous else return []
      if family.has_optional_between(before, child, direction) { return [] }
      (before, seat.gap)
    }
    :loose => {
      before = family.row_places.rows.previous[child] else return []
      neighbor = children[before].original
      (before, children[child].original.x - neighbor.x - neighbor.width)
    }
  }

  gap = as_read[child].start - as_read[previous].start - children[previous].edition.width
  growth = family.row_places.optional?.growth_between(previous, child, direction) else 0
  has_kept_gap = whole(gap) == whole(right_gap) or whole(gap) == whole(right_gap + growth)
  if has_kept_gap and not as_read[previous].is_exact { [previous] } else { [] }
}

fn position_fault(place: Place, direction: Direction, cause: Cause, is_knock_on: Bool) -> Fault? {
  if place.intended.is_exact { return none }

  (start, expected) = (place.intended.start, place.expected())
  Fault {
    problem: :position(direction, pixels.whole_beside(start, expected), whole(expected)),
    cause: if place.is_wrong_way() { cause } else { none },
    is_knock_on,
  }
}
