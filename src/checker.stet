// Walks both editions of a screen together, and says which boxes are at fault.
import ./context { Context }
import ./details
import ./direction { Direction }
import ./findings { Fault, Finding, Problem }
import ./layout { Element, Pair }
import ./siblings

// What was found in a box and everything inside it.
data Outcome {
  found: List<Finding>,
  // some place or padding is right, and would be wrong the other way around
  has_right_layout: Bool,
}

// Returns the findings with parents before their children, and siblings in the original's order.
pub fn check(take original: Element, take edition: Element) -> List<Finding> {
  original.apply_flips()
  edition.apply_flips()
  check_box(Pair { original, edition }, original.id, Context {}, none).found
}

// `placement` is what the box's parent found wrong with its place. So a mark on a box affects
// what's inside it, and never where it has to be.
fn check_box(pair: Pair, path: Str, outer: Context, placement: Fault?) -> Outcome {
  context = outer.inside(pair)
  (direction, cause) = (context.direction(), context.cause())
  children = paired_children(pair)
  verdict = siblings.judge(pair, children, direction, cause)

  var inner = unpaired_children(pair.original, pair.edition, path, :missing)
  inner.append(unpaired_children(pair.edition, pair.original, path, :extra))
  var has_right_layout = verdict.shows_direction or padding_shows_direction(pair, direction)
  for index, child in children {
    var outcome = check_box(child, "{path}/{child.original.id}", context, verdict.placements[index])

    // A nested box that's laid out wholly the wrong way has taken its direction from this one.
    if verdict.reversal is not none and not outcome.has_right_layout {
      findings.mark_knock_ons(
        edit outcome.found,
        fault => fault.cause == cause and fault.problem.is_layout(),
      )
    }

    if outcome.has_right_layout { has_right_layout = true }
    inner.append(take outcome.found)
  }

  faults = [
    placement,
    verdict.reversal,
    details.padding_fault(pair.original.padding, pair.edition.padding, direction, cause),
    details.arrow_fault(pair.original.arrow, pair.edition.arrow, direction, cause),
    details.drawing_fault(pair, context),
  ].filter_map(fault => fault)
  if not faults.is_empty() { inner.insert(0, Finding { path, faults }) }

  // A marked group's layout says nothing about the direction of the boxes around it.
  Outcome { found: inner, has_right_layout: has_right_layout and direction == outer.direction() }
}

fn padding_shows_direction(pair: Pair, direction: Direction) -> Bool {
  details.padding_fits(pair.original.padding, pair.edition.padding, direction)
    and not details.padding_fits(pair.original.padding, pair.edition.padding, direction.opposite())
}

fn paired_children(parent: Pair) -> List<Pair> {
  var index_by_id = Map<Str, Int>(), pairs = List<Pair>()
  for index, child in parent.edition.children { index_by_id[child.id] = index }
  for original in parent.original.children {
    index = index_by_id.get(original.id) else continue
    pairs.push(Pair { original, edition: parent.edition.children[index] })
  }

  pairs
}

// Reports each child of `parent` that `other` lacks.
fn unpaired_children(
  parent: Element,
  other: Element,
  path: Str,
  problem: Problem,
) -> List<Finding> {
  other_ids = Set.of(other.children.map(child => child.id[..]))
  parent.children.filter_map(child => {
    if other_ids.has(child.id) { return none }
    Finding { path: "{path}/{child.id}", faults: [Fault { problem }] }
  })
}
