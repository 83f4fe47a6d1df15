// Finds siblings that have changed order in their row, and decides which of them to blame.
import ./direction { Direction }
import ./layout { Pair }
import ./rows { Extent }

pub type Standing =
  | in_order
  // it's to blame, and `over` is a sibling that it passed
  | jumped(over: Int, belongs_before: Bool)
  | displaced  // it's out of order because of a sibling

// Of two boxes that have changed order, the one to blame is the one that's out of place. If that
// doesn't decide, it's the one that passed more siblings, and then the one that should come first.
pub fn standings(
  parent: Pair,
  children: [Pair],
  direction: Direction,
  is_misplaced: [Bool],
) -> List<Standing> {
  var passed = List.filled(children.size, 0)
  each_swap(parent, children, direction, (first, second) => {
    passed[first] += 1
    passed[second] += 1
  })

  var decided = List.filled(children.size, Standing.in_order)
  each_swap(parent, children, direction, (first, second) => {
    blames_first = (is_misplaced[first], passed[first]) >= (is_misplaced[second], passed[second])
    (blamed, other) = if blames_first { (first, second) } else { (second, first) }
    if decided[blamed] is :in_order { decided[blamed] = :jumped(other, blames_first) }
    decided[other] = :displaced
  })

  decided
}

// Calls `visit` with every two children whose order in the edition isn't the original's.
fn each_swap(parent: Pair, children: [Pair], direction: Direction, visit: fn(Int, Int)) {
  extents = children.map(child => {
    Extent.of(direction.start_of(child.edition, parent.edition), child.edition.width)
  })

  rows.each_two_in_order(children, (first, second) => {
    if not extents[second].is_before(extents[first]) { return }
    if rows.share_a_row(children[first].edition, children[second].edition) { visit(first, second) }
  })
}
