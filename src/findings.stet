// What the checker has to say about a screen. Distances here are in whole pixels.
import ./direction { Direction }
import ./layout { Arrow }
import ./screen_rules

pub data Sides { left: Int, right: Int }

pub type Problem =
  | missing
  | extra
  | position(direction: Direction, actual: Int, expected: Int)
  | order(sibling: Text, belongs_before: Bool)
  | reversed_children(direction: Direction, changes_order: Bool)
  | padding(actual: Sides, expected: Sides)
  | arrow(actual: Arrow?, expected: Arrow?)
  | backwards
  | reflected_contents

// Whether setting a container's direction would mend it. That doesn't turn an arrow around.
pub fn Problem.is_layout(self) -> Bool {
  match self {
    :position(_, _, _) | :order(_, _) | :reversed_children(_, _) | :padding(_, _) => true
    :missing | :extra | :arrow(_, _) | :backwards | :reflected_contents => false
  }
}

// Why something runs in the opposite direction to the one that it should.
pub type Cause = not_mirrored | mirrored_twice | not_kept

// A fault has no cause if the opposite direction wouldn't explain it either.
// A knock-on effect follows from a mistake that begins at another box.
pub data Fault { problem: Problem, cause: Cause? = none, is_knock_on: Bool = false }

// All that's wrong with one box. Its path is the ids from the screen down, joined by slashes.
pub data Finding { path: Text, faults: List<Fault> }

pub fn mark_knock_ons(edit found: List<Finding>, follows: fn(Fault) -> Bool) {
  claim found.size == old found.size

  for edit finding in found {
    for edit fault in finding.faults {
      if follows(fault) { fault.is_knock_on = true }
    }
  }
}

// Keeps only the mistakes that begin at each box.
pub fn without_knock_ons(found: [Finding]) -> List<Finding> {
  claim result.is_empty() != screen_rules.blames_a_box(found)

  found.filter_map(finding => {
    faults = finding.faults.filter(fault => not fault.is_knock_on)
    if faults.is_empty() { none } else { Finding { path: finding.path, faults } }
  })
}
