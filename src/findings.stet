// What the checker has to say about a screen. Distances here are in whole pixels.
import ./direction { Direction }
import ./layout { Arrow }

pub data Sides { left: Int, right: Int }

pub type Problem =
  | missing
  | extra
  | position(direction: Direction, actual: Int, expected: Int)
  | padding(actual: Sides, expected: Sides)
  | arrow(actual: Arrow?, expected: Arrow?)

// Why something runs in the opposite direction to the one that it should.
pub type Cause = not_mirrored | not_kept

// A fault has no cause if the opposite direction wouldn't explain it either.
pub data Fault { problem: Problem, cause: Cause? = none }

// All that's wrong with one box. Its path is the ids from the screen down, joined by slashes.
pub data Finding { path: Text, faults: List<Fault> }
