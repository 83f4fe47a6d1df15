// Tries single rows that are laid out again for a translation, as a design tool would.
import ./answers { blamed }
import ./builders { box, pixel, px }
import ./checker
import ./findings { Fault, Finding }
import ./layout { Element }

// These few values fall on both sides of a half pixel, and make touching boxes common.
table Extent | size: Int {
  nothing    | 0
  hairline   | px(0.333)
  half       | px(0.5)
  pixel      | px(1)
  icon       | px(20)
  label      | px(61.25)
}

data Item { gap: Extent, width: Extent, translated_width: Extent, height: Extent }

// Lays the items out one after another, centered on one line, in a parent with room to spare.
fn strip(items: [Item], is_edition: Bool) -> Element {
  width = px(2000)
  var children = List<Element>(), end = px(16)
  for index, item in items {
    (start, length) = (end + item.gap.size, item.width_in(is_edition))
    children.push(Element {
      id: "{index}",
      x: if is_edition { width - start - length } else { start },
      y: px(40) - item.height.size / 2,
      width: length,
      height: item.height.size,
    })

    end = start + length
  }

  Element { id: "s", x: 0, width, height: px(80), children }
}

fn Item.width_in(self, is_edition: Bool) -> Int {
  if is_edition { @translated_width.size } else { @width.size }
}

// Of two boxes with no width at one point, an export can't say which is first, so they're parted.
fn in_plain_order(drawn: [Item]) -> List<Item> {
  var items = copy drawn.first_items(8)
  for index in 1..items.size {
    if items[index - 1].width == :nothing and items[index].width == :nothing {
      if items[index].gap == :nothing { items[index].gap = :hairline }
    }
  }

  items
}

test "a row that's laid out again for its translation passes, however thin its boxes" (
  drawn: List<Item>,
) {
  items = in_plain_order(drawn)
  expect checker.check(strip(items, is_edition: false), strip(items, is_edition: true)) == []
}

// With these few values, a box often just fits beside its neighbor, or just fails to.
type Gap = Int where 0 <= it <= 6
type Width = Int where 1 <= it <= 12

// A box is either in a fixed column, or else keeps its gap from the box before it.
data Cell { gap: Gap, width: Width, translated_width: Width, is_fixed: Bool }

test "a row of fixed and following boxes passes exactly when none runs into the next" (
  cells: List<Cell>,
) {
  var original = box("s", 0, 1000), edition = box("s", 0, 1000)
  var end = 0, translated_end = 0, first_overrun: Text? = none
  for index, cell in cells.first_items(8) {
    start = end + cell.gap
    translated_start = if cell.is_fixed { start } else { translated_end + cell.gap }
    if translated_start < translated_end and first_overrun is none { first_overrun = "s/{index}" }

    (end, translated_end) = (start + cell.width, translated_start + cell.translated_width)
    original.children.push(box("{index}", start, cell.width))
    edition.children.push(box("{index}", 1000 - translated_end, cell.translated_width))
    expect checker.check(original, edition).first()?.path == first_overrun
    if first_overrun is not none { return }
  }
}

// Each width of the parent is tried, so that boxes land on each other's mirror images.
test "where a translated row is blamed for not mirroring, none of its boxes is" (
  cells: List<Cell>,
) {
  var original = box("s", 0, 0), edition = box("s", 0, 0), end = 0, translated_end = 0
  for index, cell in cells.first_items(6) {
    original.children.push(box("{index}", end + cell.gap, cell.width))
    edition.children.push(box("{index}", translated_end + cell.gap, cell.translated_width))
    end += cell.gap + cell.width
    translated_end += cell.gap + cell.translated_width
  }

  for spare in 0..max(end, translated_end) {
    width = (max(end, translated_end) + spare) * pixel
    culprits = blamed(Element { ..original, width }, Element { ..edition, width })
    if culprits.has("s") { expect culprits == ["s"] }
  }
}

test "a row that's laid out again with a box more or less is blamed on that box alone" (
  drawn: List<Item>,
  choice: u8,
) {
  items = drawn.first_items(8)
  if items.is_empty() { return }

  lone = Int(choice) % items.size
  is_extra = each(false, true)
  var fewer = strip(items[..lone] + items[lone + 1..], is_edition: not is_extra)
  for index in lone..fewer.children.size { fewer.children[index].id = "{index + 1}" }

  all = strip(items, is_edition: is_extra)
  found = if is_extra { checker.check(fewer, all) } else { checker.check(all, fewer) }
  fault = Fault { problem: if is_extra { :extra } else { :missing } }
  expect findings.without_knock_ons(found) == [Finding { path: "s/{lone}", faults: [fault] }]
}
