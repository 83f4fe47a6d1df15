// Walks both editions of a screen together, and says which boxes are at fault.
import ./box_rules
import ./context { Context }
import ./details
import ./findings { Cause, Fault, Finding, Problem }
import ./flips { Evidence }
import ./layout { Element, Pair }
import ./lone_boxes { LoneBoxes }
import ./readings { Family }
import ./screen_lemmas { fits_route }
import ./screen_rules { blames_a_box, blames_only, is_faultless, is_only_misplaced, is_right }
import ./siblings { Verdict }

// What was found in a box and everything inside it.
data Outcome {
  found: List<Finding> = [],
  has_right_layout: Bool = false,  // a place or padding is clearly right
  evidence: Evidence = Evidence {},
}

fn Outcome.add(edit self, take other: Outcome) {
  claim blames_a_box(@found) == (blames_a_box(old @found) or blames_a_box(other.found))

  @has_right_layout = @has_right_layout or other.has_right_layout
  @evidence.add(other.evidence)
  @found.append(take other.found)
}

// Returns the findings with parents before their children, and siblings in the original's order.
pub fn check(take original: Element, take edition: Element) -> List<Finding> {
  // A screen with a mistake never passes, and one with none is never flagged.
  claim if result.is_empty() {
    is_right(original.as_shown(), edition.as_shown(), Context {})
  }

  claim if is_faultless(original.as_shown(), edition.as_shown(), Context {}) { result.is_empty() }

  // What's found is never all knock-on effects.
  claim result.is_empty() or blames_a_box(result)

  // A misplaced box is blamed once, and nothing inside it or beside it is flagged for that.
  claim every route: [Int] {
    if is_only_misplaced(route, original.as_shown(), edition.as_shown(), Context {}) {
      blames_only(result, route, original.as_shown(), edition.as_shown(), original.id)
    }
  }

  (shown, mirrored) = (original.as_shown(), edition.as_shown())
  check_box(Pair { original: shown, edition: mirrored }, shown.id, Context {}, none).found
}

// `placement` is what the box's parent found wrong with its place. So a mark on a box affects
// what's inside it, and never where it has to be.
fn check_box(pair: Pair, path: Str, outer: Context, placement: Fault?) -> Outcome {
  // A mistake never passes, however deep it is.
  claim if result.found.is_empty() {
    placement is none and is_right(pair.original, pair.edition, outer)
  }

  // If all is right inside a box, then wherever it is, it's listed at most once, and nothing else
  // is.
  claim if is_faultless(pair.original, pair.edition, outer) {
    not result.evidence.has_reversed_part()
      and if placement is some(fault) {
        result.found is [only] and only.path == path and only.faults == [fault]
      } else {
        result.found.is_empty()
      }
  }

  // If one box further in is misplaced, and that's the only mistake, it alone is blamed.
  claim every route: [Int] {
    if placement is none and is_only_misplaced(route, pair.original, pair.edition, outer) {
      blames_only(result.found, route, pair.original, pair.edition, path)
    }
  }

  // If anything is found, a box is blamed, unless this one's place follows from a mistake outside.
  claim result.found.is_empty()
    or blames_a_box(result.found)
    or (placement is some(fault) and fault.is_knock_on)

  context = outer.inside(pair)
  family = Family.of(pair, paired_children(pair))
  verdict = judge_children(family, outer)
  var faults = own_faults(pair, context, verdict)
  var outcome = check_children(family, verdict, path, outer)
  outcome.add_evidence_of(pair, context, verdict, faults)

  // This saves the prover a long search.
  proof screen_lemmas.leave_right(pair, family.children, outer)

  if flips.is_to_blame(pair, outer, outcome.evidence) {
    flips.blame(edit faults, edit outcome.found)

    // A flip further out takes over the blame only if it has reversed something else too.
    if pair.changes_flip() { outcome.evidence.forget_reversed_parts() }
  }

  // A marked group's layout says nothing about the direction of the boxes around it.
  if outer.begins_marked_group(pair) { outcome.has_right_layout = false }

  if placement is some(fault) { faults.insert(0, fault) }
  if not faults.is_empty() { outcome.found.insert(0, Finding { path, faults }) }
  outcome
}

// The claims put `judge`'s in the terms of a whole screen. `outer` is the parent's.
fn judge_children(family: Family, outer: Context) -> Verdict {
  spec parent = family.parent
  proved require identical(family.children, screen_rules.pairs_of(parent.original, parent.edition))
  spec is_kept = screen_rules.inside(outer, parent.original, parent.edition).keeps_direction
  claim if siblings.finds_nothing(result) { box_rules.are_placed(parent, family.children, is_kept) }
  claim if is_faultless(parent.original, parent.edition, outer) { siblings.finds_nothing(result) }
  claim every route: [Int] {
    if is_only_misplaced(route, parent.original, parent.edition, outer) {
      fits_route(result, route)
    }
  } by {
    screen_lemmas.begin_route(route, parent, family.children, outer)
  }

  context = outer.inside(family.parent)
  siblings.judge(family, context.direction(), context.cause())
}

// Reports the lone children, and checks the others. `path` and `outer` are their parent's.
fn check_children(family: Family, verdict: Verdict, path: Str, outer: Context) -> Outcome {
  spec parent = family.parent
  spec children = family.children
  proved require identical(children, screen_rules.pairs_of(parent.original, parent.edition))
  require verdict.placements.size == family.children.size

  // Each of these is the children's part in one of check_box's claims.
  claim if result.found.is_empty() {
    family.lone.are_all_optional() and every index, child in children {
      verdict.placements[index] is none
        and is_right(child.original, child.edition, outer.inside(parent))
    }
  }

  claim if is_faultless(parent.original, parent.edition, outer)
      and siblings.finds_nothing(verdict) {
    result.found.is_empty() and not result.evidence.has_reversed_part()
  }

  claim every route: [Int] {
    if is_only_misplaced(route, parent.original, parent.edition, outer)
        and fits_route(verdict, route) {
      blames_only(result.found, route, parent.original, parent.edition, path)
    }
  }

  claim if verdict.reversal is none
      and (siblings.has_a_culprit(verdict.placements) or not family.lone.are_all_optional()) {
    result.found.is_empty() or blames_a_box(result.found)
  }

  context = outer.inside(family.parent)
  var outcome = Outcome { found: lone_findings(family.lone, path) }
  for index, child in family.children {
    invariant if outcome.found.is_empty() {
      family.lone.are_all_optional() and every done in 0..index {
        verdict.placements[done] is none
          and is_right(children[done].original, children[done].edition, context)
      }
    }

    invariant if is_faultless(parent.original, parent.edition, outer)
        and siblings.finds_nothing(verdict) {
      outcome.found.is_empty() and not outcome.evidence.has_reversed_part()
    }

    invariant every route: [Int] {
      if is_only_misplaced(route, parent.original, parent.edition, outer)
          and fits_route(verdict, route) {
        if route[0] < index {
          blames_only(outcome.found, route, parent.original, parent.edition, path)
        } else {
          outcome.found.is_empty()
        }
      }
    }

    invariant if verdict.reversal is none and not blames_a_box(outcome.found) {
      family.lone.are_all_optional()
        and (every done in 0..index {
          if verdict.placements[done] is some(fault) { fault.is_knock_on }
        })
        and (outcome.found.is_empty()
          or any done in 0..index { verdict.placements[done] is not none })
    }

    // Without this, the proof needs a long search.
    proof screen_lemmas.enter_faultless(parent, children, outer, index)

    var inner = check_box(child, "{path}/{child.original.id}", context, verdict.placements[index])
    if verdict.reversal is not none { excuse_inherited_layout(edit inner, context.cause()) }

    // Only the child that leads to the one misplaced box has anything to report.
    prove every route: [Int] {
      if is_only_misplaced(route, parent.original, parent.edition, outer)
          and fits_route(verdict, route) {
        if route[0] == index {
          blames_only(inner.found, route, parent.original, parent.edition, path)
        } else {
          inner.found.is_empty()
        }
      }
    } by {
      screen_lemmas.follow_route(route, parent, children, outer, index, path)
    }

    outcome.add(inner)
  }

  outcome
}

fn own_faults(pair: Pair, context: Context, verdict: Verdict) -> List<Fault> {
  claim result.is_empty()
    == (verdict.reversal is none
      and box_rules.has_right_padding(pair, context.keeps_direction)
      and screen_rules.has_right_arrow(pair.original, pair.edition, context.keeps_direction)
      and screen_rules.faces_the_right_way(pair.original, pair.edition, context))

  claim if not (verdict.reversal is some(fault) and fault.is_knock_on) {
    every fault in result { not fault.is_knock_on }
  }

  (direction, cause) = (context.direction(), context.cause())
  faults = [
    verdict.reversal,
    details.padding_fault(pair.original.padding, pair.edition.padding, direction, cause),
    details.arrow_fault(pair.original.arrow, pair.edition.arrow, direction, cause),
    details.drawing_fault(pair, context),
  ]
  faults.filter_map(fault => fault)
}

// Adds what a box's own parts, and its children's places, show of its direction.
fn Outcome.add_evidence_of(
  edit self,
  pair: Pair,
  context: Context,
  verdict: Verdict,
  faults: [Fault],
) {
  claim if faults.is_empty()
      and siblings.finds_nothing(verdict)
      and screen_rules.faces_the_right_way(pair.original, pair.edition, context) {
    @evidence.has_reversed_part() == (old @evidence).has_reversed_part()
  }

  has_right_layout =
    verdict.shows_direction or details.padding_shows_direction(pair, context.direction())
  @has_right_layout = @has_right_layout or has_right_layout
  @evidence.add(Evidence.of(pair, context, has_right_layout, faults, verdict.placements))
}

// In a parent that runs the wrong way, a child that's laid out wholly that way has only taken its
// parent's direction.
fn excuse_inherited_layout(edit child: Outcome, cause: Cause) {
  if child.has_right_layout { return }
  findings.mark_knock_ons(
    edit child.found,
    fault => fault.cause == cause and fault.problem.is_layout(),
  )
}

fn paired_children(parent: Pair) -> List<Pair> {
  claim identical(result, screen_rules.pairs_of(parent.original, parent.edition))

  var index_by_id = Map<Str, Int>(), pairs = List<Pair>()
  for index, child in parent.edition.children {
    invariant every wanted in parent.original.children {
      index_by_id.get(wanted.id)
        == parent.edition.children[..index].find_last_where(other => other.id == wanted.id)
    }

    index_by_id[child.id] = index
  }

  for done, original in parent.original.children {
    invariant identical(
      pairs,
      screen_rules.pairs_among(parent.original.children[..done], parent.edition),
    )

    index = index_by_id.get(original.id) else continue
    pairs.push(Pair { original, edition: parent.edition.children[index] })
  }

  pairs
}

fn lone_findings(lone: LoneBoxes, path: Str) -> List<Finding> {
  claim result.is_empty() == lone.are_all_optional()
  claim result.is_empty() or blames_a_box(result)

  blame_each(lone.missing(), path, :missing) + blame_each(lone.extra(), path, :extra)
}

fn blame_each(children: [read Element], path: Str, problem: Problem) -> List<Finding> {
  children.map(child => Finding { path: "{path}/{child.id}", faults: [Fault { problem }] })
}
