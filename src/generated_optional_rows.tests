// Lays out generated rows with optional boxes for both editions, as a design tool would. It shares
// no code with the checker.
import ./answers { blamed, faults }
import ./builders { box, in_each_way, padded, pixel, px }
import ./layout { Element }

type Width = Int where 10 <= it <= 60
type Spacing = Int where 0 <= it <= 24

// A box that only one edition has is optional.
type Home = both | original | edition

// Where the spare room goes. With `split`, it's all before the boxes from that position on.
type Alignment = start | end | center | between | evenly | split(u8)

data Button { width: Width, translated_width: Width?, home: Home }
data Bar { padding: Spacing, gap: Spacing, alignment: Alignment, buttons: List<Button> }

// Places the boxes from the left.
fn Bar.lay_out(self, home: Home) -> Element {
  var bar = padded(box("s", 0, 2000), @padding, @padding), positions = List<Int>()
  for at, button in @buttons.first_items(7) {
    if not [:both, home].has(button.home) { continue }
    width = if home == :edition { button.translated_width else button.width } else { button.width }
    bar.children.push(Element { ..box("{at}", 0, width), is_optional: button.home != :both })
    positions.push(at)
  }

  count = positions.size
  gap = if @alignment == :evenly { 0 } else { @gap * pixel }
  free =
    bar.width - 2 * bar.padding.left - bar.children.sum(child => child.width) - gap * (count - 1)
  var used = Int(bar.padding.left)
  for index, at in positions {
    bar.children[index].x = used + match @alignment {
      :start => 0
      :end => free
      :center => free / 2
      :between => if count == 1 { 0 } else { free * index / (count - 1) }
      :evenly => free * (index + 1) / (count + 1)
      :split(first) => if at >= Int(first) % 7 { free } else { 0 }
    }

    used += bar.children[index].width + gap
  }

  bar
}

test "a row that's laid out again with its optional boxes passes, however it's aligned" (bar: Bar) {
  expect faults(bar.lay_out(:original), each(in_each_way(bar.lay_out(:edition)))) == []
}

test "a row that slips from one box on is blamed there, whatever optional boxes follow" (
  drawn: Bar,
) {
  first = Button { width: 30, translated_width: none, home: :both }
  bar = Bar { ..drawn, alignment: :start, buttons: [first] + drawn.buttons }
  var edition = bar.lay_out(:edition)
  for edit child in edition.children { child.x += px(700) }
  expect blamed(bar.lay_out(:original), each(in_each_way(edition))) == ["s/0"]
}

test "of two boxes that should both make room, one that's left under the other is blamed" (
  gap: Spacing,
  widths: [Width; 2],
  more: Width,
) {
  var buttons = widths.map(width => Button { width, translated_width: none, home: :both })
  added = Button { width: gap + more / 3 + 7, translated_width: none, home: :edition }
  is_at_start = each(false, true)
  buttons.insert(if is_at_start { 0 } else { 2 }, added)
  bar = Bar { padding: 0, gap, alignment: if is_at_start { :start } else { :end }, buttons }

  // The box that's furthest from the optional one stays where it was.
  left = bar.lay_out(:original).children[if is_at_start { 1 } else { 0 }]
  var edition = bar.lay_out(:edition)
  edition.children[if is_at_start { 2 } else { 0 }] = left
  [culprit] = blamed(bar.lay_out(:original), each(in_each_way(edition)))
    else panic("exactly one box should be blamed")

  // If its neighbor has gone right past it, it isn't under that one, and either may be blamed.
  moved = edition.children[1]
  if left.x < moved.x + moved.width and moved.x < left.x + left.width {
    expect culprit == "s/{left.id}"
  }
}
