// The direction that a box's contents run in, and distances that are measured along it.
import ./layout { Element }

pub table Direction | leading_edge: Str {
  left_to_right     | "left"
  right_to_left     | "right"
}

pub fn Direction.opposite(self) -> Direction {
  if self == :left_to_right { :right_to_left } else { :left_to_right }
}

// Returns the distance from the parent's leading edge to the child's.
pub fn Direction.start_of(self, child: Element, parent: Element) -> Int {
  match self {
    :left_to_right => child.x
    :right_to_left => parent.width - child.x - child.width
  }
}
