// Judges where a parent's children sit. They're measured from that parent alone, so it makes no
// difference to them whether the parent is in its own place.
import ./box_rules {
  are_in_order, are_placed, are_placed_except, are_targets_placed, has_right_padding, is_placed,
}
import ./details
import ./direction { Direction }
import ./findings { Cause, Fault, Problem }
import ./knock_ons
import ./layout { Pair }
import ./order { Standing }
import ./pixels { whole }
import ./readings { Family, Place }

pub data Verdict {
  placements: List<Fault?>,  // what's wrong with each child's place
  reversal: Fault?,          // the parent's fault, if it lays its children out the wrong way
  shows_direction: Bool,     // the children are as only the intended direction would put them
}

pub spec fn finds_nothing(verdict: Verdict) -> Bool {
  verdict.reversal is none and every placement in verdict.placements { placement is none }
}

// If any child has a fault, then one has a fault that's no knock-on effect.
pub spec fn has_a_culprit(placements: [Fault?]) -> Bool {
  (every placement in placements { placement is none })
    or any placement in placements { placement is some(fault) and not fault.is_knock_on }
}

spec fn names_a_sibling(child: Pair) -> Bool {
  child.original.anchor is some(anchor) and anchor.to.size > 0
}

// `cause` is for whatever is placed as if the parent ran in the other direction.
pub fn judge(family: Family, direction: Direction, cause: Cause) -> Verdict {
  spec parent = family.parent
  spec children = family.children
  spec is_kept = direction == :left_to_right
  spec is_sound = has_right_padding(parent, is_kept)
    and are_in_order(parent, children, is_kept)
    and are_targets_placed(parent, children, is_kept)
  spec is_complete = family.lone.are_all_optional()
  claim result.placements.size == children.size

  // A child that's out of place never passes.
  claim if every fault in result.placements { fault is none } {
    are_placed(parent, children, is_kept)
  }

  claim every index, fault in result.placements {
    if are_targets_placed(parent, children, is_kept) or not names_a_sibling(children[index]) {
      fault is not none or is_placed(parent, children, index, is_kept)
    }
  }

  // If all are in their places and in order, nothing is flagged.
  claim if is_sound and are_placed(parent, children, is_kept) { finds_nothing(result) }

  // One that's in its place is never flagged because a sibling is out of place. In a wrap it can
  // be, if it has passed several that are.
  claim every only: Int {
    if is_sound
        and (parent.original.wrap_gap is none
          or are_placed_except(parent, children, is_kept, only)) {
      every index, fault in result.placements {
        fault is none or not is_placed(parent, children, index, is_kept)
      }
    }
  }

  // If at most one child is out of place, it's not its parent's fault. Nor is it a knock-on
  // effect, unless a box is missing or extra.
  claim every only: Int {
    if is_sound and are_placed_except(parent, children, is_kept, only) {
      result.reversal is none
        and if is_complete and result.placements.get(only) is some(some(fault)) {
          not fault.is_knock_on
        }
    }
  }

  // If the padding and all the children are right for the other direction, and the padding shows
  // it, no child is blamed as misplaced.
  claim if not has_right_padding(parent, is_kept)
      and has_right_padding(parent, not is_kept)
      and are_placed(parent, children, not is_kept) {
    every placement in result.placements {
      if placement is some(fault) { fault.is_knock_on or fault.problem is :order(_, _) }
    }
  }

  claim if result.reversal is some(fault) { not fault.is_knock_on }

  // Unless the parent or a lone box is at fault, the children's faults are never all knock-on
  // effects.
  claim if has_right_padding(parent, is_kept) and result.reversal is none and is_complete {
    has_a_culprit(result.placements)
  }

  // Most boxes have no children, so this saves time.
  if family.children.is_empty() {
    return Verdict { placements: [], reversal: none, shows_direction: false }
  }

  places = family.read_places(direction)
  is_misplaced = places.map(place => not place.intended.fits())
  standings = order.standings(family, direction, is_misplaced)
  prove every only: Int {
    if is_sound
        and (parent.original.wrap_gap is none
          or are_placed_except(parent, children, is_kept, only)) {
      order.blames_the_misplaced(standings, is_misplaced)
    }
  }

  shown = direction_shown(family, places, standings, direction)
  if shown == direction.opposite() {
    prove every only: Int {
      not (is_sound and are_placed_except(parent, children, is_kept, only))
    } by {
      counts_at_most_one(places, place => place.is_wrong_way(), only)
    }

    return blame_parent(family, places, standings, direction, cause)
  }

  placements = blame_children(family, places, standings, direction, cause)
  Verdict { placements, reversal: none, shows_direction: shown == direction }
}

// Returns the direction that the children clearly run in, if there is one.
fn direction_shown(
  family: Family,
  places: [Place],
  standings: [Standing],
  intended: Direction,
) -> Direction? {
  if places.any(place => place.is_right_way()) { return intended }

  // A box that jumps between a wrap's lines can push all the others onto their mirror images, and
  // then only their order shows the direction.
  has_reversed_padding = details.padding_shows_direction(family.parent, intended.opposite())
  if not has_reversed_padding
      and order.first_crossing(family, standings) is not none
      and order.flows_in(family, standings, intended) {
    return intended
  }

  // One child on the wrong side is its own mistake, unless the parent's padding runs that way too.
  needed = if has_reversed_padding { 1 } else { 2 }
  if places.count(place => place.is_wrong_way()) >= needed { intended.opposite() } else { none }
}

// The parent runs the wrong way. So the children's order is its mistake, and a child is blamed only
// if it's out of place for that way too.
fn blame_parent(
  family: Family,
  places: [Place],
  standings: [Standing],
  direction: Direction,
  cause: Cause,
) -> Verdict {
  claim result.placements.size == family.children.size
  claim every index, fault in result.placements {
    (fault is none) == places[index].intended.is_exact
  }

  as_read = places.map(place => place.opposite)
  all_in_order = List.filled(standings.size, Standing.in_order)
  is_knock_on = knock_ons.find(family, places, as_read, all_in_order, direction.opposite())
  changes_order = standings.any(standing => standing is not :in_order)
  Verdict {
    placements: List.filled_by(family.children.size, index => {
      position_fault(places[index], direction, cause, is_knock_on[index])
    }),
    reversal: Fault { problem: :reversed_children(direction, changes_order), cause },
    shows_direction: false,
  }
}

// A child that has jumped is blamed for its order, and any other for its place.
fn blame_children(
  family: Family,
  places: [Place],
  standings: [Standing],
  direction: Direction,
  cause: Cause,
) -> List<Fault?> {
  as_read = places.map(place => place.intended)
  is_knock_on = knock_ons.find(family, places, as_read, standings, direction)
  List.filled_by(family.children.size, index => {
    place = places[index]
    if standings[index] is :jumped(over, belongs_before) {
      problem = Problem.order(family.children[over].original.id, belongs_before)
      return Fault { problem, cause: if place.is_wrong_way() { cause } else { none } }
    }

    position_fault(place, direction, cause, is_knock_on[index])
  })
}

fn position_fault(place: Place, direction: Direction, cause: Cause, is_knock_on: Bool) -> Fault? {
  if place.intended.is_exact { return none }

  (start, expected) = (place.intended.start, place.expected())
  Fault {
    problem: :position(direction, pixels.whole_beside(start, expected), whole(expected)),
    cause: if place.is_wrong_way() { cause } else { none },
    is_knock_on,
  }
}

proof fn counts_at_most_one<T: Exact>(items: [T], is_counted: fn(T) -> Bool, only: Int) {
  claim if every index, item in items { index == only or not is_counted(item) } {
    items.count(is_counted) <= if 0 <= only < items.size { 1 } else { 0 }
  }
}
