// The direction that a box's contents run in, and distances that are measured along it.
import ./layout { Element, Padding }

pub table Direction | leading_edge: Str {
  left_to_right     | "left"
  right_to_left     | "right"
}

pub fn Direction.opposite(self) -> Direction {
  if self == :left_to_right { :right_to_left } else { :left_to_right }
}

// Returns the distance from the parent's leading edge to the child's.
pub fn Direction.start_of(self, child: Element, parent: Element) -> Int {
  match self {
    :left_to_right => child.x
    :right_to_left => parent.width - child.x - child.width
  }
}

// Returns the padding at the leading edge, and then at the trailing edge.
pub fn Direction.sides_of(self, padding: Padding) -> (Int, Int) {
  match self {
    :left_to_right => (padding.left, padding.right)
    :right_to_left => (padding.right, padding.left)
  }
}
