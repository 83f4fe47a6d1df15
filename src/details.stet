// Judges the parts of a box that have a direction of their own, apart from its children.
import ./context { Context }
import ./direction { Direction }
import ./findings { Cause, Fault, Sides }
import ./layout { Arrow, Padding, Pair }
import ./pixels { whole }
import ./rounding_rules

// `cause` is for padding that would be right in the other direction.
pub fn padding_fault(
  original: Padding,
  edition: Padding,
  direction: Direction,
  cause: Cause,
) -> Fault? {
  // Padding passes exactly when it's the original's, swapped if the box runs from right to left.
  claim (result is none)
    == if direction == :right_to_left {
      whole(edition.right) == whole(original.left) and whole(edition.left) == whole(original.right)
    } else {
      whole(edition.left) == whole(original.left) and whole(edition.right) == whole(original.right)
    }

  // Sides that differ by a pixel never pass if they were left as they were.
  claim if direction == :right_to_left and edition == original {
    if (original.left - original.right).abs() >= rounding_rules.pixel { result is not none }
  }

  if padding_fits(original, edition, direction) { return none }

  Fault {
    problem: :padding(whole_sides(edition), expected_sides(original, direction)),
    cause: if padding_fits(original, edition, direction.opposite()) { cause } else { none },
  }
}

// Whether the box's padding is right for this direction, and wrong for the other.
pub fn padding_shows_direction(pair: Pair, direction: Direction) -> Bool {
  padding_fits(pair.original.padding, pair.edition.padding, direction)
    and not padding_fits(pair.original.padding, pair.edition.padding, direction.opposite())
}

fn padding_fits(original: Padding, edition: Padding, direction: Direction) -> Bool {
  whole_sides(edition) == expected_sides(original, direction)
}

fn whole_sides(padding: Padding) -> Sides {
  Sides { left: whole(padding.left), right: whole(padding.right) }
}

fn expected_sides(original: Padding, direction: Direction) -> Sides {
  sides = whole_sides(original)
  if direction == :left_to_right { sides } else { Sides { left: sides.right, right: sides.left } }
}

// `cause` is for an arrow that would be right in the other direction.
pub fn arrow_fault(
  original: Arrow?,
  edition: Arrow?,
  direction: Direction,
  cause: Cause,
) -> Fault? {
  // An arrow passes exactly when it points the same way along the direction of reading.
  claim (result is none) == match (direction, original) {
    (:right_to_left, some(:left)) => edition == :right
    (:right_to_left, some(:right)) => edition == :left
    else => edition == original
  }

  expected = expected_arrow(original, direction)
  if edition == expected { return none }

  is_reversed = edition == expected_arrow(original, direction.opposite())
  Fault { problem: :arrow(edition, expected), cause: if is_reversed { cause } else { none } }
}

pub fn expected_arrow(original: Arrow?, direction: Direction) -> Arrow? {
  if direction == :left_to_right { original } else { (try original).reflected() }
}

pub fn drawing_fault(pair: Pair, context: Context) -> Fault? {
  if faces_forward(pair, context) != false { return none }
  Fault { problem: :backwards, cause: :not_kept }
}

// Text is never drawn backwards, and a picture that keeps its direction faces as in the original.
// Returns none for other boxes: a group draws nothing itself, and an arrow that points left
// or right is judged by where it points.
pub fn faces_forward(pair: Pair, context: Context) -> Bool? {
  if pair.original.has_text or pair.edition.has_text { return not context.is_backwards }

  is_picture = context.keeps_direction
    and pair.edition.arrow is not some(:left | :right)
    and not is_group(pair)
  if is_picture { not context.is_reflected } else { none }
}

// An optional child that only one edition has doesn't count. It isn't checked, so it couldn't show
// that its parent is flipped.
fn is_group(pair: Pair) -> Bool {
  (before, after) = (pair.original.children, pair.edition.children)
  if before.any(child => not child.is_optional) or after.any(child => not child.is_optional) {
    return true
  }

  ids = Set.of(before.map(child => child.id[..]))
  after.any(child => ids.has(child.id))
}
