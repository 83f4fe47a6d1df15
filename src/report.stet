// Puts findings into words.
import printf
import ./findings { Cause, Fault, Finding, Problem, Sides }

pub fn render(found: [Finding]) -> Text {
  if found.is_empty() { return "No mistakes found.\n" }

  var output = ""
  for finding in found {
    output.add("{printf.replace_control_chars(finding.path)}\n")
    for fault in finding.faults { output.add("  {describe(fault)}\n") }
  }

  output + "\n{found.size.with_noun("box", "boxes")} at fault.\n"
}

pub fn describe(fault: Fault) -> Text {
  problem = describe_problem(fault.problem)
  if fault.cause is some(cause) { "{problem} ({describe_cause(cause)})" } else { problem }
}

fn describe_problem(problem: Problem) -> Text {
  match problem {
    :missing => "missing: only the left-to-right edition has it"
    :extra => "extra: only the right-to-left edition has it"
    :position(direction, actual, expected) =>
      "misplaced: {actual} px from its parent's {direction.leading_edge} edge, should be {expected}"
    :padding(actual, expected) => {
      is_swapped = actual == Sides { left: expected.right, right: expected.left }
      kind = if is_swapped { "swapped" } else { "wrong" }
      "{kind} padding: {describe_sides(actual)}, should be {describe_sides(expected)}"
    }
    :arrow(some(actual), some(expected)) =>
      "misdirected arrow: points {actual.name}, should point {expected.name}"
    :arrow(none, some(expected)) => "missing arrow: should point {expected.name}"
    :arrow(_, none) => "extra arrow: the left-to-right edition has none"
  }
}

fn describe_sides(sides: Sides) -> Text { "{sides.left} px left and {sides.right} right" }

table describe_cause(cause: Cause) -> Str {
  :not_mirrored => "failed to mirror"
  :not_kept     => "flipped, but should keep its direction"
}
