// The boxes of one edition of a screen, and how its flips show them.
import ./pixels { Length, Offset }

pub type Arrow = left | right | up | down
pub data Padding { left: Length = 0, right: Length = 0 }

pub fn Arrow.reflected(self) -> Arrow {
  match self {
    :left => :right
    :right => :left
    :up | :down => self
  }
}

// A point across a box, counted from the leading side.
pub type Point = start | center | end

// A box's `edge` keeps its distance from the point `at` of the siblings with these ids, or of its
// parent if there are none. It describes the original as it's shown, so no flip changes it.
pub data Anchor { edge: Point, to: List<Text> = [], at: Point }

// A box. Its x and y are measured from its parent's top left corner.
pub data Element {
  id: Text,
  x: Int,
  y: Offset = 0,
  width: Length,
  height: Length,
  padding: Padding = Padding {},
  arrow: Arrow? = none,
  keeps_direction: Bool = false,
  is_flipped: Bool = false,  // it's drawn reflected from left to right, with all that's inside it
  has_text: Bool = false,
  is_optional: Bool = false,  // the other edition needn't have it
  anchor: Anchor? = none,
  wrap_gap: Length? = none,  // if its children that have no anchor flow in lines
  children: List<Element> = [],
}

// An export gives places, padding and arrows as they are before any flip. This changes them to what
// the screen shows.
pub fn Element.as_shown(take self) -> Element {
  claim is_shown_as(self, result, false)

  var screen = self
  screen.apply_flips(false)
  screen
}

// Inside an odd number of flips, left and right are exchanged, and nothing else ever changes.
pub spec fn is_shown_as(box: Element, shown: Element, is_parent_reflected: Bool) -> Bool {
  is_reflected = is_parent_reflected != box.is_flipped
  (left, right) = (box.padding.left, box.padding.right)
  arrow: Arrow? = match box.arrow {
    some(:left) if is_reflected => :right
    some(:right) if is_reflected => :left
    else => box.arrow
  }

  shown == Element { ..box, x: shown.x, padding: shown.padding, arrow, children: shown.children }
    and (shown.padding.left, shown.padding.right)
      == (if is_reflected { (right, left) } else { (left, right) })
    and shown.children.size == box.children.size
    and every index, child in box.children {
      shown.children[index].x
          == (if is_reflected { box.width - child.x - child.width } else { child.x })
        and is_shown_as(child, shown.children[index], is_reflected)
    }
}

fn Element.apply_flips(edit self, is_parent_reflected: Bool) {
  claim @x == old @x and is_shown_as(old self, self, is_parent_reflected)

  is_reflected = is_parent_reflected != @is_flipped
  if is_reflected {
    @padding = Padding { left: @padding.right, right: @padding.left }
    @arrow = @arrow.map(arrow => arrow.reflected())
  }

  for edit child in @children {
    if is_reflected { child.x = @width - child.x - child.width }
    child.apply_flips(is_reflected)
  }
}

// The same box in both editions.
pub data Pair { original: read Element, edition: read Element }

// How much wider the box is in the edition. That can be negative.
pub fn Pair.exact_growth(self) -> Int { @edition.width - @original.width }

// The same, but a change that's only noise counts as none.
pub fn Pair.growth(self) -> Int {
  change = @exact_growth()
  if change.abs() <= pixels.noise { 0 } else { change }
}

pub fn Pair.changes_flip(self) -> Bool { @original.is_flipped != @edition.is_flipped }
