// A small layout engine, which makes both editions of a generated design as a design tool would.
// It shares no code with the checker.
import ./builders { mirrored, pixel, px }
import ./layout { Arrow, Element, Padding }

type Width = Int where 4 <= it <= 90
type Spacing = Int where 0 <= it <= 24
type Gap = Int where 2 <= it <= 24
type Spare = Int where 0 <= it <= 120

// With `lines`, the first child is tall, and the others are stacked beside it. With
// `lines_between`, the last is tall too, and is at the trailing edge.
type Flow = row | column | lines | lines_between

// Where the spare room goes in a row, or beside each child of a column.
type Alignment = start | end | center | spread | before_last

// Which editions mark the box to keep its direction.
type Mark = both | original | edition

pub data Design {
  width: Width,  // of its label, if it has no children
  translated_width: Width,
  leading_padding: Spacing,
  trailing_padding: Spacing,
  gap: Gap,
  flow: Flow,
  alignment: Alignment,
  spare: Spare?,  // none if it's only as wide as its contents
  mark: Mark?,
  points_forward: Bool?,
  has_text: Bool,
  is_flipped: Bool,    // in the original
  changes_flip: Bool,  // in an edition that mirrors with flips
  children: List<Design>,
}

// An edition that doesn't use flips to mirror has the original's flips, and no others.
pub data Edition { is_translated: Bool, is_mirrored: Bool, uses_flips: Bool = false }

pub const source_edition = Edition { is_translated: false, is_mirrored: false }

// Returns the children's indexes as stacks, which stand side by side.
fn Design.stacks(self) -> List<List<Int>> {
  all = List.filled_by(@children.size, index => index)
  last = all.size - 1
  match @flow {
    :column => [all]
    :lines if last >= 1 => [[0], copy all[1..]]
    :lines_between if last >= 2 => [[0], copy all[1..last], [last]]
    else => all.map(index => List.filled(1, index))
  }
}

fn Design.content_width(self, is_translated: Bool) -> Int {
  if @children.is_empty() {
    return if is_translated { @translated_width } else { @width }
  }

  widths = @children.map(child => child.outer_width(is_translated))
  stacks = @stacks()
  stacks.sum(stack => stack.map(index => widths[index]).max() else 0) + @gap * (stacks.size - 1)
}

fn Design.outer_width(self, is_translated: Bool) -> Int {
  padding = @leading_padding + @trailing_padding
  spare = @spare else return padding + @content_width(is_translated)
  padding + max(@content_width(false), @content_width(true)) + spare
}

// Returns how much of the free room comes before the stack at `index`.
fn Design.room_before(self, index: Int, last: Int, free: Int) -> Int {
  alignment: Alignment = match @flow {
    :row | :column => @alignment
    :lines => :start
    :lines_between => :before_last
  }

  match alignment {
    :start => 0
    :end => free
    :center => free / 2
    :spread => if last == 0 { 0 } else { free * index / last }
    :before_last => if index == last { free } else { 0 }
  }
}

// Places the children from left to right in a box that's this wide, and returns its height.
fn Design.arrange(self, edit children: [Element], width: Int, is_translated: Bool) -> Int {
  stacks = @stacks()
  heights = stacks.map(stack => stack.sum(index => children[index].height))
  height = heights.max() else 0
  free = width - (@leading_padding + @trailing_padding + @content_width(is_translated)) * pixel

  var used = Int(@leading_padding) * pixel
  for position, stack in stacks {
    widest = stack.map(index => children[index].width).max() else 0
    var y = (height - heights[position]) / 2
    for index in stack {
      edit child = children[index]
      own_free = if @flow == :column { free + widest - child.width } else { free }
      child.x = used + @room_before(position, stacks.size - 1, own_free)
      if @flow != :row and stack.size == 1 { child.height = height } else { child.y = y }
      y += child.height
    }

    used += widest + @gap * pixel
  }

  height
}

// Whether a box is drawn backwards, and whether it faces the other way from the original's.
pub data Facing { is_backwards: Bool = false, is_turned: Bool = false }

// A designer flips text back to face forward, and a marked picture to face as in the original.
fn Design.facing(self, outer: Facing, edition: Edition, is_kept: Bool) -> Facing {
  if @has_text { return Facing {} }

  is_picture = @children.is_empty() and @points_forward is none
  is_turned =
    outer.is_turned != (edition.uses_flips and @changes_flip) and not (is_kept and is_picture)
  was_backwards = (outer.is_backwards != outer.is_turned) != @is_flipped
  Facing { is_backwards: was_backwards != is_turned, is_turned }
}

pub fn Design.lay_out(
  self,
  id: Str,
  edition: Edition,
  is_in_group: Bool = false,
  outer: Facing = Facing {},
) -> Element {
  is_kept = is_in_group or @mark is not none
  facing = @facing(outer, edition, is_kept)

  // An export gives a box's contents as they are before any flip.
  is_mirrored = (edition.is_mirrored and not is_kept) != facing.is_backwards
  width = @outer_width(edition.is_translated) * pixel
  var children = List.filled_by(@children.size, index => {
    @children[index].lay_out("{index}", edition, is_kept, facing)
  })

  line_height = if @has_text and edition.is_translated { px(28) } else { px(20) }
  height = max(@arrange(edit children, width, edition.is_translated), line_height)
  sides = (@leading_padding * pixel, @trailing_padding * pixel)
  (left, right) = if is_mirrored { (sides.1, sides.0) } else { sides }
  element = Element {
    id,
    x: 0,
    width,
    height,
    padding: Padding { left, right },
    arrow: @points_forward.map(forward => if forward == is_mirrored {
      Arrow.left
    } else {
      Arrow.right
    }),
    keeps_direction: @mark == :both
      or @mark == if edition.is_mirrored { :edition } else { :original },
    is_flipped: facing.is_backwards != outer.is_backwards,
    has_text: @has_text,
    children,
  }

  if is_mirrored { mirrored(element) } else { element }
}
