// Finds siblings that have changed order in their row, and decides which of them to blame.
import ./box_rules
import ./direction { Direction }
import ./layout { Pair }
import ./rows { Extent }

pub type Standing =
  | in_order
  // it's to blame, and `over` is a sibling that it passed
  | jumped(over: Int, belongs_before: Bool)
  | displaced  // it's out of order because of a sibling

pub spec fn has_misplaced_in_each_swap(
  parent: Pair,
  children: [Pair],
  direction: Direction,
  is_misplaced: [Bool],
) -> Bool {
  is_misplaced.size == children.size and every a in 0..children.size {
    every b in 0..children.size {
      if box_rules.have_swapped(parent, children[a], children[b], direction == :left_to_right) {
        is_misplaced[a] or is_misplaced[b]
      }
    }
  }
}

// A box that's in its place isn't blamed, and one that isn't is only excused by another such box.
pub spec fn blames_the_misplaced(standings: [Standing], is_misplaced: [Bool]) -> Bool {
  is_misplaced.size == standings.size and every index, standing in standings {
    match standing {
      :in_order => true
      :jumped(_, _) => is_misplaced[index]
      :displaced => not is_misplaced[index]
        or any other in 0..standings.size { other != index and is_misplaced[other] }
    }
  }
}

// Of two boxes that have changed order, the one to blame is the one that's out of place. If that
// doesn't decide, it's the one that passed more siblings, and then the one that should come first.
pub fn standings(
  parent: Pair,
  children: [Pair],
  direction: Direction,
  is_misplaced: [Bool],
) -> List<Standing> {
  require is_misplaced.size == children.size
  claim result.size == children.size
  claim if has_misplaced_in_each_swap(parent, children, direction, is_misplaced) {
    blames_the_misplaced(result, is_misplaced)
  }

  // A box is only excused if another is blamed.
  claim if any standing in result { standing is :displaced } {
    any standing in result { standing is :jumped(_, _) }
  }

  var passed = List.filled(children.size, 0)
  each_swap(parent, children, direction, (first, second) => {
    passed[first] += 1
    passed[second] += 1
  })

  var decided = List.filled(children.size, Standing.in_order)
  spec var worst = -1
  each_swap(parent, children, direction, (first, second) => {
    invariant worst == -1 or (0 <= worst < decided.size and decided[worst] is :jumped(_, _))
    invariant every index, standing in decided {
      standing is :in_order
        or (worst != -1 and not is_blamed_before(index, worst, children, is_misplaced, passed))
    }

    invariant decided.size == children.size
    invariant if has_misplaced_in_each_swap(parent, children, direction, is_misplaced) {
      blames_the_misplaced(decided, is_misplaced)
    }

    blames_first = (is_misplaced[first], passed[first]) >= (is_misplaced[second], passed[second])
    (blamed, other) = if blames_first { (first, second) } else { (second, first) }
    prove is_blamed_before(blamed, other, children, is_misplaced, passed)
    spec worst = if worst == -1 or is_blamed_before(blamed, worst, children, is_misplaced, passed) {
      blamed
    } else {
      worst
    }

    if decided[blamed] is :in_order { decided[blamed] = :jumped(other, blames_first) }
    decided[other] = :displaced
  })

  decided
}

// Blame follows this one ranking, so it can't go round in a circle.
spec fn is_blamed_before(
  a: Int,
  b: Int,
  children: [Pair],
  is_misplaced: [Bool],
  passed: [Int],
) -> Bool {
  size = min(children.size, min(is_misplaced.size, passed.size))
  if not (0 <= a < size and 0 <= b < size) { return false }
  if is_misplaced[a] != is_misplaced[b] { return is_misplaced[a] }
  if passed[a] != passed[b] { return passed[a] > passed[b] }
  rows.is_left_of(children[a].original, children[b].original)
}

// Calls `visit` with every two children whose order in the edition isn't the original's.
fn each_swap(parent: Pair, children: [Pair], direction: Direction, visit: fn(Int, Int)) {
  extents = children.map(child => {
    Extent.of(direction.start_of(child.edition, parent.edition), child.edition.width)
  })

  rows.each_two_in_order(children, (first, second) => {
    if not extents[second].is_before(extents[first]) { return }
    if rows.share_a_row(children[first].edition, children[second].edition) { visit(first, second) }
  })
}
