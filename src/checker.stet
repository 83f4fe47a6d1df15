// Walks both editions of a screen together, and says which boxes are at fault.
import ./box_rules
import ./context { Context }
import ./details
import ./direction { Direction }
import ./findings { Cause, Fault, Finding, Problem }
import ./layout { Element, Pair }
import ./readings { Family }
import ./screen_rules { blames_a_box, blames_only, is_faultless, is_only_misplaced, is_right }
import ./siblings { Verdict }

// Which way some parts run. A part counts as right only if it would be wrong the other way around,
// since that shows that its box isn't reversed as a whole.
data Evidence {
  has_right: Bool = false,
  has_reversed: Bool = false,  // one runs the wrong way, and no flip has been blamed for it yet
}

fn Evidence.add(edit self, other: Evidence) {
  @has_right = @has_right or other.has_right
  @has_reversed = @has_reversed or other.has_reversed
}

fn Evidence.is_all_reversed(self) -> Bool { @has_reversed and not @has_right }

// What was found in a box and everything inside it.
data Outcome {
  found: List<Finding> = [],
  has_right_layout: Bool,    // a place or padding is clearly right
  all_parts: Evidence,       // places, padding, arrows, text and pictures
  mirrored_parts: Evidence,  // just the places, padding and arrows outside marked groups
}

fn Outcome.add(edit self, take other: Outcome) {
  claim blames_a_box(@found) == (blames_a_box(old @found) or blames_a_box(other.found))

  @has_right_layout = @has_right_layout or other.has_right_layout
  @all_parts.add(other.all_parts)
  @mirrored_parts.add(other.mirrored_parts)
  @found.append(take other.found)
}

fn Outcome.has_reversed_part(self) -> Bool {
  @all_parts.has_reversed or @mirrored_parts.has_reversed
}

// Returns the findings with parents before their children, and siblings in the original's order.
pub fn check(take original: Element, take edition: Element) -> List<Finding> {
  // A screen with a mistake never passes, and one with none is never flagged.
  claim if result.is_empty() {
    is_right(original.as_shown(), edition.as_shown(), Context {})
  }

  claim if is_faultless(original.as_shown(), edition.as_shown(), Context {}) { result.is_empty() }

  // What's found is never all knock-on effects.
  claim result.is_empty() or blames_a_box(result)

  // A misplaced box is blamed once, and nothing inside it or beside it is flagged for that.
  claim every route: [Int] {
    if is_only_misplaced(route, original.as_shown(), edition.as_shown(), Context {}) {
      blames_only(result, route, original.as_shown(), edition.as_shown(), original.id)
    }
  }

  (shown, mirrored) = (original.as_shown(), edition.as_shown())
  check_box(Pair { original: shown, edition: mirrored }, shown.id, Context {}, none).found
}

// `placement` is what the box's parent found wrong with its place. So a mark on a box affects
// what's inside it, and never where it has to be.
fn check_box(pair: Pair, path: Str, outer: Context, placement: Fault?) -> Outcome {
  // A mistake never passes, however deep it is.
  claim if result.found.is_empty() {
    placement is none and is_right(pair.original, pair.edition, outer)
  }

  // If all is right inside a box, then wherever it is, it's listed at most once, and nothing else
  // is.
  claim if is_faultless(pair.original, pair.edition, outer) {
    not result.has_reversed_part()
      and if placement is some(fault) {
        result.found is [only] and only.path == path and only.faults == [fault]
      } else {
        result.found.is_empty()
      }
  }

  // If one box further in is misplaced, and that's the only mistake, it alone is blamed.
  claim every route: [Int] {
    if placement is none and is_only_misplaced(route, pair.original, pair.edition, outer) {
      blames_only(result.found, route, pair.original, pair.edition, path)
    }
  }

  // If anything is found, a box is blamed, unless this one's place follows from a mistake outside.
  claim result.found.is_empty()
    or blames_a_box(result.found)
    or (placement is some(fault) and fault.is_knock_on)

  context = outer.inside(pair)
  children = paired_children(pair)
  family = Family.of(pair, children)
  (missing, extra) = (family.lone.missing(), family.lone.extra())
  prove missing.is_empty() == screen_rules.has_required_children_of(pair.edition, pair.original)
  prove extra.is_empty() == screen_rules.has_required_children_of(pair.original, pair.edition)
  verdict = siblings.judge(family, context.direction(), context.cause())
  prove if missing.is_empty()
      and extra.is_empty()
      and verdict.reversal is none
      and box_rules.has_right_padding(pair, context.keeps_direction) {
    siblings.has_a_culprit(verdict.placements)
  }

  prove if is_faultless(pair.original, pair.edition, outer) {
    verdict.reversal is none and every fault in verdict.placements { fault is none }
  }

  var faults = own_faults(pair, context, verdict)

  var outcome = own_evidence(pair, context, verdict, faults)
  outcome.found.append(blame_each(missing, path, :missing))
  outcome.found.append(blame_each(extra, path, :extra))
  prove every route: [Int] {
    if is_only_misplaced(route, pair.original, pair.edition, outer) {
      route[0] < children.size
        and verdict.reversal is none
        and faults.is_empty()
        and outcome.found.is_empty()
    }
  } by {
    screen_rules.begin_route(route, pair, children, outer)
  }

  for index, child in children {
    invariant if outcome.found.is_empty() {
      screen_rules.has_required_children_of(pair.original, pair.edition)
        and screen_rules.has_required_children_of(pair.edition, pair.original)
        and every done in 0..index {
          verdict.placements[done] is none
            and is_right(children[done].original, children[done].edition, context)
        }
    }

    invariant if is_faultless(pair.original, pair.edition, outer) {
      outcome.found.is_empty() and not outcome.has_reversed_part()
    }

    invariant every route: [Int] {
      if is_only_misplaced(route, pair.original, pair.edition, outer) {
        if route[0] < index {
          blames_only(outcome.found, route, pair.original, pair.edition, path)
        } else {
          outcome.found.is_empty()
        }
      }
    }

    invariant if verdict.reversal is none and not blames_a_box(outcome.found) {
      missing.is_empty()
        and extra.is_empty()
        and (every done in 0..index {
          if verdict.placements[done] is some(fault) { fault.is_knock_on }
        })
        and (outcome.found.is_empty()
          or any done in 0..index { verdict.placements[done] is not none })
    }

    // Without this, the proof needs a long search.
    proof screen_rules.enter_faultless(pair, children, outer, index)

    var inner = check_box(child, "{path}/{child.original.id}", context, verdict.placements[index])
    if verdict.reversal is not none { excuse_inherited_layout(edit inner, context.cause()) }

    // Only the child that leads to a lone misplaced box has anything to report.
    prove every route: [Int] {
      if is_only_misplaced(route, pair.original, pair.edition, outer) {
        if route[0] == index {
          blames_only(inner.found, route, pair.original, pair.edition, path)
        } else {
          inner.found.is_empty()
        }
      }
    } by {
      screen_rules.follow_route(route, pair, children, outer, index, path)
    }

    outcome.add(inner)
  }

  // This saves the prover a long search too.
  proof screen_rules.leave_right(pair, children, outer)

  // A marked group that's reflected with its parent needs a flip of its own to turn it back.
  begins_marked_group = context.keeps_direction and not outer.keeps_direction
  can_be_flipped = pair.changes_flip() or (begins_marked_group and context.is_reflected)

  // A second flip puts text and marked groups right again, so they can't vouch for the rest.
  is_reversed = outcome.mirrored_parts.is_all_reversed() or outcome.all_parts.is_all_reversed()
  if can_be_flipped and is_reversed {
    blame_flip(edit faults, edit outcome.found)

    // A flip further out takes over the blame only if it has reversed something else too.
    if pair.changes_flip() {
      outcome.all_parts.has_reversed = false
      outcome.mirrored_parts.has_reversed = false
    }
  }

  // A marked group's layout says nothing about the direction of the boxes around it.
  if begins_marked_group { outcome.has_right_layout = false }

  if placement is some(fault) { faults.insert(0, fault) }
  if not faults.is_empty() { outcome.found.insert(0, Finding { path, faults }) }
  outcome
}

fn own_faults(pair: Pair, context: Context, verdict: Verdict) -> List<Fault> {
  claim result.is_empty()
    == (verdict.reversal is none
      and box_rules.has_right_padding(pair, context.keeps_direction)
      and screen_rules.has_right_arrow(pair.original, pair.edition, context.keeps_direction)
      and screen_rules.faces_the_right_way(pair.original, pair.edition, context))

  claim if not (verdict.reversal is some(fault) and fault.is_knock_on) {
    every fault in result { not fault.is_knock_on }
  }

  (direction, cause) = (context.direction(), context.cause())
  faults = [
    verdict.reversal,
    details.padding_fault(pair.original.padding, pair.edition.padding, direction, cause),
    details.arrow_fault(pair.original.arrow, pair.edition.arrow, direction, cause),
    details.drawing_fault(pair, context),
  ]
  faults.filter_map(fault => fault)
}

fn own_evidence(pair: Pair, context: Context, verdict: Verdict, faults: [Fault]) -> Outcome {
  has_right_layout =
    verdict.shows_direction or details.padding_shows_direction(pair, context.direction())
  has_right_arrow = pair.original.arrow is some(:left | :right)
    and pair.edition.arrow == details.expected_arrow(pair.original.arrow, context.direction())
  layout_and_arrow = Evidence {
    has_right: has_right_layout or has_right_arrow,
    has_reversed: faults.any(fault => fault.cause is not none and fault.problem is not :backwards)
      or verdict.placements.any(placement => placement?.cause is not none),
  }

  faces_forward = details.faces_forward(pair, context)
  var all_parts = Evidence {
    has_right: faces_forward == true,
    has_reversed: faces_forward == false,
  }

  all_parts.add(layout_and_arrow)
  mirrored_parts = if context.keeps_direction { Evidence {} } else { layout_and_arrow }
  Outcome { has_right_layout, all_parts, mirrored_parts }
}

// In a parent that runs the wrong way, a child that's laid out wholly that way has only taken its
// parent's direction.
fn excuse_inherited_layout(edit child: Outcome, cause: Cause) {
  if child.has_right_layout { return }
  findings.mark_knock_ons(
    edit child.found,
    fault => fault.cause == cause and fault.problem.is_layout(),
  )
}

// What a box's flip affects runs the wrong way, so the mistake begins at that box.
fn blame_flip(edit faults: List<Fault>, edit inside: List<Finding>) {
  claim not faults.is_empty()
  claim if every fault in old faults { not fault.is_knock_on } {
    every fault in faults { not fault.is_knock_on }
  }

  if faults.all(fault => fault.cause is none) {
    is_twice = inside.any(finding => finding.faults.any(fault => fault.cause == :mirrored_twice))
    cause: Cause = if is_twice { :mirrored_twice } else { :not_kept }
    faults.push(Fault { problem: :reflected_contents, cause })
  }

  findings.mark_knock_ons(edit inside, fault => fault.cause is not none)
}

fn paired_children(parent: Pair) -> List<Pair> {
  claim identical(result, screen_rules.pairs_of(parent.original, parent.edition))

  var index_by_id = Map<Str, Int>(), pairs = List<Pair>()
  for index, child in parent.edition.children {
    invariant every wanted in parent.original.children {
      index_by_id.get(wanted.id)
        == parent.edition.children[..index].find_last_where(other => other.id == wanted.id)
    }

    index_by_id[child.id] = index
  }

  for done, original in parent.original.children {
    invariant identical(
      pairs,
      screen_rules.pairs_among(parent.original.children[..done], parent.edition),
    )

    index = index_by_id.get(original.id) else continue
    pairs.push(Pair { original, edition: parent.edition.children[index] })
  }

  pairs
}

fn blame_each(children: [read Element], path: Str, problem: Problem) -> List<Finding> {
  children.map(child => Finding { path: "{path}/{child.id}", faults: [Fault { problem }] })
}
