// Short ways for tests to get the checker's answer, and to write the lines that they expect in it.
import ./checker
import ./findings { Finding }
import ./layout { Element }
import ./report

// Returns a line for each fault, with the knock-on effects, in the report's words.
pub fn faults(original: Element, edition: Element) -> List<Text> {
  lines_of(checker.check(original, edition))
}

// The same, without the knock-on effects.
pub fn mistakes(original: Element, edition: Element) -> List<Text> {
  lines_of(findings.without_knock_ons(checker.check(original, edition)))
}

fn lines_of(found: [Finding]) -> List<Text> {
  found.flat_map(finding => finding.faults.map(fault => "{finding.path} {report.describe(fault)}"))
}

// Returns the path of each box that's at fault.
pub fn blamed(original: Element, edition: Element) -> List<Text> {
  findings.without_knock_ons(checker.check(original, edition)).map(finding => finding.path)
}

// Returns all that the command would print.
pub fn report_on(original: Element, edition: Element, lists_knock_ons: Bool = false) -> Text {
  report.render(checker.check(original, edition), lists_knock_ons)
}

pub fn misplaced(actual: Int, expected: Int) -> Text {
  "misplaced: {actual} px from its parent's right edge, should be {expected}"
}

pub fn knock_on(actual: Int, expected: Int) -> Text { "[knock-on] {misplaced(actual, expected)}" }
