// Lays out generated anchors and wraps for both editions, as a design tool would. It shares no code
// with the checker.
import ./answers { blamed, faults }
import ./builders { box, flipped, kept, mirrored, padded, pixel, px }
import ./checker
import ./layout { Anchor, Element, Point }

type Width = Int where 1 <= it <= 60
type Spacing = Int where 0 <= it <= 12
type Along = Int where -30 <= it <= 30
type Nudge = Int where 2 <= it <= 5

// Each choice picks one of the earlier items.
data Pin { edge: Point, at: Point, choices: List<u8>, along: Along, rounds_up: Bool }

// An item with no pin flows in lines, or if its parent doesn't wrap, is in one row with the others.
data Item {
  width: Width,
  translated_width: Width,
  pin: Pin?,
  breaks: Bool,
  translated_breaks: Bool,
}

data Panel { leading: Spacing, trailing: Spacing, gap: Spacing, wraps: Bool, items: List<Item> }

// One item is moved along by some pixels, and those that depend on it may follow it.
data Slip { item: Int = -1, pixels: Int = 0, is_followed: Bool = false }

fn point_of(point: Point, start: Int, end: Int) -> Int {
  if point == :start { start } else if point == :end { end } else { (start + end) / 2 }
}

fn Pin.is_centered(self) -> Bool { @edge == :center or @at == :center }

fn Pin.targets(self, index: Int) -> List<Int> {
  @choices.first_items(min(index, 2)).map(choice => Int(choice) % index)
}

fn Pin.start(self, width: Int, earlier: [Element], inside: (Int, Int), is_translated: Bool) -> Int {
  named = @targets(earlier.size).map(at => copy earlier[at])
  (from, to) = (
    named.map(it => it.x).min() else inside.0,
    named.map(it => it.x + it.width).max() else inside.1,
  )
  start = point_of(@at, from, to) + @along * pixel - point_of(@edge, 0, width)
  if not is_translated or not @is_centered() { return start }
  pixel * if @rounds_up { start.ceil_div(pixel) } else { start.floor_div(pixel) }
}

// Places the items from the left. Each pinned one has a row to itself, so it has no order to keep.
fn Panel.lay_out(self, is_translated: Bool, slip: Slip = Slip {}) -> Element {
  var panel = padded(box("s", 0, if is_translated { 5001 } else { 5000 }), @leading, @trailing)
  inside = (Int(@leading) * pixel, panel.width - @trailing * pixel)
  var next = inside.0, line = 0
  for index, item in @items.first_items(8) {
    var child = box("{index}", 0, if is_translated { item.translated_width } else { item.width })
    shift = if index == slip.item and slip.is_followed { slip.pixels * pixel } else { 0 }
    if item.pin is some(pin) {
      child.x = pin.start(child.width, panel.children, inside, is_translated) + shift
      child.y = px(-30) * (index + 1)
      child.anchor = Anchor { edge: pin.edge, to: pin.targets(index).map(at => "{at}"), at: pin.at }
    } else {
      breaks = if is_translated { item.translated_breaks } else { item.breaks }
      if @wraps and breaks { (next, line) = (inside.0, line + 1) }
      (child.x, child.y) = (next + shift, px(30) * line)
      next = child.x + child.width + @gap * pixel
    }

    panel.children.push(child)
  }

  if slip.item >= 0 and not slip.is_followed { panel.children[slip.item].x += slip.pixels * pixel }

  if @wraps { panel.wrap_gap = @gap * pixel }
  panel
}

// The translation is mirrored by its places, mirrored by a flip, or marked to stay.
fn Panel.editions(self, slip: Slip) -> (Element, Element) {
  original = @lay_out(is_translated: false)
  edition = @lay_out(is_translated: true, slip)
  if each(false, true) { return (kept(original), edition) }
  if slip.item < 0 and each(false, true) { return (original, flipped(edition)) }

  (original, mirrored(padded(edition, @trailing, @leading)))
}

test "anchors and wraps that are laid out again for a translation pass" (panel: Panel) {
  (original, edition) = panel.editions(Slip {})
  expect faults(original, edition) == []
}

// The first item is added to show which way the panel runs, since the rest may all be centered.
fn with_a_direction(panel: Panel) -> Panel {
  pin = Pin { edge: :start, at: :start, choices: [], along: 0, rounds_up: false }
  first = Item { width: 9, translated_width: 9, pin, breaks: false, translated_breaks: false }
  Panel { ..panel, items: [first] + panel.items.first_items(7) }
}

test "a box that has slipped is blamed alone, whether or not others follow it" (
  drawn: Panel,
  choice: u8,
  nudge: Nudge,
) {
  panel = with_a_direction(drawn)
  if panel.items.size == 1 { return }

  index = 1 + Int(choice) % (panel.items.size - 1)
  is_pinned = panel.items[index].pin is not none
  is_followed = each(false, true)

  // The list has several places for a box of a row, so that one slips past them all.
  pixels = if is_pinned or (panel.wraps and is_followed) { nudge } else { 1000 + nudge }
  (original, edition) = panel.editions(Slip { item: index, pixels, is_followed })
  expect blamed(original, edition) == ["s/{index}"]

  // The others are still at their places, unless the box had a choice of places.
  has_one_pixel = if panel.items[index].pin is some(pin) {
    not pin.is_centered()
  } else {
    panel.wraps
  }

  if has_one_pixel and not is_followed { expect checker.check(original, edition).size == 1 }
}

test "a panel that wasn't mirrored is blamed, and none of its boxes is" (drawn: Panel) {
  panel = with_a_direction(with_a_direction(drawn))
  expect blamed(panel.lay_out(is_translated: false), panel.lay_out(is_translated: true)) == ["s"]
}
