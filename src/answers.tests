// Short ways for tests to get and to write a report's lines.
import ./builders { box }
import ./checker
import ./layout { Element }
import ./report

pub fn wide_screen(take children: List<Element>) -> Element { box("s", 0, 360, children) }

// Returns a line for each fault, with the knock-on effects, in the report's words.
pub fn faults(original: Element, edition: Element) -> List<Text> {
  checker.check(original, edition).flat_map(finding => {
    finding.faults.map(fault => "{finding.path} {report.describe(fault)}")
  })
}

pub fn misplaced(actual: Int, expected: Int) -> Text {
  "misplaced: {actual} px from its parent's right edge, should be {expected}"
}

pub fn knock_on(actual: Int, expected: Int) -> Text { "[knock-on] {misplaced(actual, expected)}" }
