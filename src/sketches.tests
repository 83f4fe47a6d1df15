// Generates screens that are disorderly in ways that a layout engine's aren't: their boxes overlap,
// stick out, and sit between pixels.
import ./builders { mirror_x, px }
import ./layout { Anchor, Arrow, Element, Padding, Point }

type Steps = Int where 0 <= it <= 60
type Line = Int where 0 <= it <= 2

// The size of a step. With small ones boxes often tie, and with large ones gaps can be wide.
// Both are fifths of a pixel, so that no distance is near a half.
pub table Scale | step: Int {
  small         | px(0.2)
  large         | px(2.2)
}

table Height | size: Int {
  usual      | px(8)
  tall       | px(16)
  flat       | 0
}

// Which editions mark the box to keep its direction, or as optional.
type Mark = both | original | edition

// How a box in the edition differs from its correct mirror image.
type Slip =
  | nudged(Steps)
  | not_moved
  | same_padding
  | other_padding(Steps)
  | same_arrow
  | flipped
  | renamed
  | lowered

// Each choice picks one of the siblings that are listed earlier.
data Attachment { edge: Point, at: Point, choices: List<u8> }

pub data Sketch {
  x: Steps,
  line: Line,
  height: Height,
  width: Steps,
  translated_width: Steps?,
  left: Steps,
  right: Steps,
  arrow: Arrow?,
  mark: Mark?,
  optional_in: Mark?,
  is_flipped: Bool,
  has_text: Bool,
  slip: Slip?,
  attachment: Attachment?,
  wrap_gap: Steps?,
  children: List<Sketch>,
}

pub fn Sketch.editions(self, scale: Scale, can_resize: Bool) -> (Element, Element) {
  original = @original("s", scale.step)
  (original, @edition(original, false, scale.step, can_resize))
}

// Gives an original that was made from this sketch its anchors and wraps.
pub fn Sketch.attach(self, edit original: Element, scale: Scale, position: Int = 0) {
  original.wrap_gap = @wrap_gap.map(steps => steps * scale.step)
  if @attachment is some(wanted) {
    choices = wanted.choices.first_items(min(position, 2))
    to = choices.map(choice => "{Int(choice) % position}")
    original.anchor = Anchor { edge: wanted.edge, to, at: wanted.at }
  }

  for index, sketch in @children { sketch.attach(edit original.children[index], scale, index) }
}

fn Sketch.original(self, id: Str, step: Int) -> Element {
  Element {
    id,
    x: @x * step,
    y: @line * px(4),
    width: @width * step,
    height: @height.size,
    padding: Padding { left: @left * step, right: @right * step },
    arrow: @arrow,
    keeps_direction: @mark is some(:both | :original),
    is_flipped: @is_flipped,
    has_text: @has_text,
    is_optional: @optional_in is some(:both | :original),
    children: List.filled_by(@children.size, index => @children[index].original("{index}", step)),
  }
}

fn Sketch.edition(
  self,
  take original: Element,
  is_in_group: Bool,
  step: Int,
  can_resize: Bool,
) -> Element {
  var box = original
  is_kept = is_in_group or @mark is not none
  box.keeps_direction = @mark is some(:both | :edition)
  box.is_optional = @optional_in is some(:both | :edition)
  if @translated_width is some(steps) and can_resize { box.width = steps * step }
  if (not is_kept) != (@slip == :same_arrow) {
    box.arrow = if @arrow == :left { :right } else if @arrow == :right { :left } else { @arrow }
  }

  if (not is_kept) != (@slip == :same_padding) {
    box.padding = Padding { left: box.padding.right, right: box.padding.left }
  }

  if @slip is some(:nudged(steps)) { box.x += steps * step }
  if @slip is some(:other_padding(steps)) { box.padding.left = steps * step }
  if @slip == :flipped { box.is_flipped = not @is_flipped }
  if @slip == :renamed { box.id.add("'") }
  if @slip == :lowered { box.y += px(5) }

  for index, sketch in @children {
    var child = sketch.edition(box.children[index], is_kept, step, can_resize)
    if (not is_kept) != (sketch.slip == :not_moved) { child.x = mirror_x(child, box) }
    box.children[index] = child
  }

  box
}
