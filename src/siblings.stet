// Judges where a parent's children sit. They're measured from that parent alone, so it makes no
// difference to them whether the parent is in its own place.
import ./direction { Direction }
import ./findings { Cause, Fault }
import ./layout { Element }
import ./pixels { whole }

// The same box in both editions.
pub data Pair { original: read Element, edition: read Element }

// Returns each child's fault, if it has one. `cause` is for a child that's placed as if the parent
// ran in the other direction.
pub fn judge(parent: Pair, children: [Pair], direction: Direction, cause: Cause) -> List<Fault?> {
  children.map(child => {
    expected = whole(child.original.x)
    actual = whole(direction.start_of(child.edition, parent.edition))
    if actual == expected { return none }

    is_opposite = whole(direction.opposite().start_of(child.edition, parent.edition)) == expected
    Fault {
      problem: :position(direction, actual, expected),
      cause: if is_opposite { cause } else { none },
    }
  })
}
