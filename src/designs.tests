// A small layout engine, which makes both editions of a generated design as a design tool would.
// It shares no code with the checker.
import ./layout { Arrow, Element, Padding }

type Width = Int where 4 <= it <= 90
type Spacing = Int where 0 <= it <= 24
type Gap = Int where 2 <= it <= 24
type Spare = Int where 0 <= it <= 120

// Where a row's spare room goes.
type Alignment = start | end | center | spread | before_last

pub data Design {
  width: Width,  // of its label, if it has no children
  translated_width: Width,
  leading_padding: Spacing,
  trailing_padding: Spacing,
  gap: Gap,
  alignment: Alignment,
  spare: Spare?,  // none if it's only as wide as its contents
  keeps_direction: Bool,
  points_forward: Bool?,
  children: List<Design>,
}

pub data Edition { is_translated: Bool, is_mirrored: Bool }

pub const source_edition = Edition { is_translated: false, is_mirrored: false }

fn Design.content_width(self, is_translated: Bool) -> Int {
  if @children.is_empty() {
    return if is_translated { @translated_width } else { @width }
  }

  @children.sum(child => child.outer_width(is_translated)) + @gap * (@children.size - 1)
}

fn Design.outer_width(self, is_translated: Bool) -> Int {
  padding = @leading_padding + @trailing_padding
  spare = @spare else return padding + @content_width(is_translated)
  padding + max(@content_width(false), @content_width(true)) + spare
}

// Returns how much of the free room comes before the child at `index`.
fn Design.room_before(self, index: Int, free: Int) -> Int {
  last = @children.size - 1
  match @alignment {
    :start => 0
    :end => free
    :center => free / 2
    :spread => if last == 0 { 0 } else { free * index / last }
    :before_last => if index == last { free } else { 0 }
  }
}

pub fn Design.lay_out(self, id: Str, outer: Edition) -> Element {
  edition = Edition { ..outer, is_mirrored: outer.is_mirrored and not @keeps_direction }
  width = @outer_width(edition.is_translated)
  free = width - @leading_padding - @trailing_padding - @content_width(edition.is_translated)

  var children = List<Element>(), used = Int(@leading_padding) * 1000
  for index, design in @children {
    var child = design.lay_out("{index}", edition)
    start = used + @room_before(index, free * 1000)
    child.x = if edition.is_mirrored { width * 1000 - start - child.width } else { start }
    used += child.width + @gap * 1000
    children.push(child)
  }

  sides = (@leading_padding * 1000, @trailing_padding * 1000)
  (left, right) = if edition.is_mirrored { (sides.1, sides.0) } else { sides }
  Element {
    id,
    x: 0,
    width: width * 1000,
    height: 20_000,
    padding: Padding { left, right },
    arrow: @points_forward.map(forward => if forward == edition.is_mirrored {
      Arrow.left
    } else {
      Arrow.right
    }),
    keeps_direction: @keeps_direction,
    children,
  }
}

// Follows `turns` down from the screen, changes the box that they reach, and returns its path.
pub fn change_box(edit element: Element, turns: [u8], change: fn(edit Element)) -> Text {
  if turns.is_empty() or element.children.is_empty() {
    change(edit element)
    return element.id
  }

  index = Int(turns[0]) % element.children.size
  below = change_box(edit element.children[index], turns[1..], change)
  "{element.id}/{below}"
}
