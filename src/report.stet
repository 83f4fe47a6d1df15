// Puts findings into words.
import printf
import ./findings { Cause, Fault, Finding, Problem, Sides }

pub fn render(found: [Finding], lists_knock_ons: Bool) -> Text {
  if found.is_empty() { return "No mistakes found.\n" }

  blamed = findings.without_knock_ons(found)
  var output = if lists_knock_ons { list(found) } else { list(blamed) }
  output.add("\n{blamed.size.with_noun("box", "boxes")} at fault")

  knock_ons = found.sum(finding => finding.faults.count(fault => fault.is_knock_on))
  if knock_ons > 0 {
    output.add(", with {knock_ons.with_noun("knock-on effect", "knock-on effects")}")
    if not lists_knock_ons { output.add(" that --all would list") }
  }

  output + ".\n"
}

fn list(found: [Finding]) -> Text {
  var output = ""
  for finding in found {
    output.add("{printf.replace_control_chars(finding.path)}\n")
    for fault in finding.faults { output.add("  {describe(fault)}\n") }
  }

  output
}

pub fn describe(fault: Fault) -> Text {
  var line = describe_problem(fault.problem)
  if fault.cause is some(cause) { line.add(" ({describe_cause(cause)})") }
  if fault.is_knock_on { "[knock-on] {line}" } else { line }
}

fn describe_problem(problem: Problem) -> Text {
  match problem {
    :missing => "missing: only the left-to-right edition has it"
    :extra => "extra: only the right-to-left edition has it"
    :position(direction, actual, expected) =>
      "misplaced: {actual} px from its parent's {direction.leading_edge} edge, should be {expected}"
    :order(sibling, belongs_before) => {
      side = if belongs_before { "before" } else { "after" }
      "wrong order: should come {side} {printf.replace_control_chars(sibling)}"
    }
    :reversed_children(direction, changes_order) => {
      kind = if changes_order { "wrong order" } else { "wrong side" }
      "{kind}: its children start from the {direction.opposite().leading_edge},"
        + " should start from the {direction.leading_edge}"
    }
    :padding(actual, expected) => {
      is_swapped = actual == Sides { left: expected.right, right: expected.left }
      kind = if is_swapped { "swapped" } else { "wrong" }
      "{kind} padding: {describe_sides(actual)}, should be {describe_sides(expected)}"
    }
    :arrow(some(actual), some(expected)) =>
      "misdirected arrow: points {actual.name}, should point {expected.name}"
    :arrow(none, some(expected)) => "missing arrow: should point {expected.name}"
    :arrow(_, none) => "extra arrow: the left-to-right edition has none"
    :backwards => "backwards: it's drawn as its mirror image"
    :reflected_contents => "reflected: a flip reverses everything inside it"
  }
}

fn describe_sides(sides: Sides) -> Text { "{sides.left} px left and {sides.right} right" }

table describe_cause(cause: Cause) -> Str {
  :not_mirrored   => "failed to mirror"
  :mirrored_twice => "mirrored twice"
  :not_kept       => "flipped, but should keep its direction"
}
