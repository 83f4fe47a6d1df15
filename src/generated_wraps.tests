// Lays out generated wraps: chips that differ in height and needn't be in both editions, and tiles
// that fill their lines. It shares no code with the checker.
import ./answers { blamed }
import ./builders { box, high, in_each_way, padded, pixel, px, wrapping }
import ./checker
import ./findings { Finding }
import ./layout { Element }

type Width = Int where 1 <= it <= 60
type Gap = Int where 0 <= it <= 12
type Home = both | original | edition

// Where a chip sits on a line that has a tall one.
table Shape | top: Int | height: Int {
  high_up   | 0        | 20
  centered  | 20       | 20
  low_down  | 40       | 20
  tall      | 0        | 60
}

data Chip {
  width: Width,
  translated_width: Width?,
  home: Home,
  is_optional: Bool,
  shape: Shape,
  breaks: Bool,
  translated_breaks: Bool,
}

data Flow { gap: Gap, chips: List<Chip> }

// The positions of the chips that an edition has.
fn Flow.chips_in(self, home: Home) -> List<Int> {
  List.filled_by(min(@chips.size, 9), at => at).filter(at => [:both, home].has(@chips[at].home))
}

fn Flow.lay_out(self, order: [Int], home: Home) -> Element {
  var lines: List<List<Int>> = [[]]
  for at in order {
    chip = @chips[at]
    if if home == :edition { chip.translated_breaks } else { chip.breaks } { lines.push([]) }
    lines[lines.size - 1].push(at)
  }

  // The edition is wider, so that its lines may always break elsewhere.
  width = if home == :edition { 2001 } else { 2000 }
  var children = List<Element>()
  for number, line in lines {
    var start = 16
    has_tall_chip = line.any(at => @chips[at].shape == :tall)
    for at in line {
      chip = @chips[at]
      length = if home == :edition { chip.translated_width else chip.width } else { chip.width }
      x = if home == :edition { width - start - length } else { start }
      y = 70 * number + if has_tall_chip { chip.shape.top } else { 0 }
      child = high(box("{at}", x, length, y: y), chip.shape.height)
      children.push(Element { ..child, is_optional: chip.is_optional })
      start += length + @gap
    }
  }

  wrapping(padded(box("s", 0, width, children), 16, 16), @gap)
}

// Checks an edition that has its chips in this order.
fn Flow.check(self, order: [Int]) -> List<Finding> {
  checker.check(@lay_out(@chips_in(:original), :original), @lay_out(order, :edition))
}

fn has_wrong_order(found: [Finding]) -> Bool {
  findings.without_knock_ons(found).any(finding => {
    finding.faults.any(fault => fault.problem is :order(_, _) | :reversed_children(_, _))
  })
}

test "a wrap's order is blamed exactly when it's wrong, whatever chips only one edition has" (
  flow: Flow,
) {
  order = flow.chips_in(:edition)
  expect not has_wrong_order(flow.check(order))

  for first in 0..order.size {
    for second in first + 1..order.size {
      var swapped = copy order
      swapped.swap(first, second)
      is_wrong = not swapped.filter(at => flow.chips[at].home == :both).is_sorted()
      expect has_wrong_order(flow.check(swapped)) == is_wrong
    }
  }
}

fn Flow.with_optional_chips(self) -> Flow {
  Flow { ..self, chips: @chips.map(chip => Chip { ..chip, is_optional: true }) }
}

test "a wrap that's laid out again with its optional chips passes" (drawn: Flow) {
  flow = drawn.with_optional_chips()
  expect flow.check(flow.chips_in(:edition)) == []
}

test "a wrap never passes with a chip where an optional one has flowed to" (drawn: Flow) {
  flow = drawn.with_optional_chips()
  order = flow.chips_in(:edition)
  (original, right) =
    (flow.lay_out(flow.chips_in(:original), :original), flow.lay_out(order, :edition))
  for at in 1..order.size {
    if flow.chips[order[at - 1]].home != :edition or flow.chips[order[at]].home != :both {
      continue
    }

    if flow.chips[order[at]].translated_breaks { continue }

    var edition = copy right
    edition.children[at].x =
      right.children[at - 1].x + right.children[at - 1].width - right.children[at].width
    expect checker.check(original, edition).any(finding => finding.path == "s/{order[at]}")
  }
}

test "wrong padding is blamed alone for a wrap's chips, optional ones and all" (drawn: Flow) {
  flow = drawn.with_optional_chips()
  var edition = padded(flow.lay_out(flow.chips_in(:edition), :edition), 16, 21)
  for edit child in edition.children { child.x -= px(5) }
  expect blamed(flow.lay_out(flow.chips_in(:original), :original), edition) == ["s"]
}

type Columns = Int where 1 <= it <= 5
type Count = Int where 2 <= it <= 12

// Fills each line from the left, with as many tiles as fit in this many columns.
fn grid(order: [Int], spans: [Int], columns: Int, gap: Int) -> Element {
  var tiles = List<Element>(), line = 0, used = 0
  for at in order {
    if used + spans[at] > columns { (line, used) = (line + 1, 0) }
    tiles.push(box("{at}", 60 * used, 60 * spans[at] - gap, y: 30 * line))
    used += spans[at]
  }

  wrapping(box("s", 0, 60 * columns - gap, tiles), gap)
}

test "a tile that moves to another line is blamed alone, whatever it pushes along" (
  columns: Columns,
  count: Count,
  wide_tiles: List<Count>,
  choice: u8,
) {
  spans = List.filled_by(count, at => if wide_tiles.first_items(2).any(tile => tile == at) {
    min(columns, 2)
  } else {
    1
  })

  order = List.filled_by(count, at => at)
  original = grid(order, spans, columns, 8)
  from = Int(choice) % count
  for to in 0..count {
    var moved = copy order
    moved.insert(to, moved.remove(from))
    edition = grid(moved, spans, columns, 8)

    // Of two neighbors that have changed places, either could be the one that moved.
    if (to - from).abs() < 2 or original.children[to].y == original.children[from].y { continue }
    for shown in in_each_way(edition) { expect blamed(original, shown) == ["s/{from}"] }
  }
}

test "a grid that wasn't mirrored is still blamed if a tile has moved in it" (
  columns: Columns,
  choice: u8,
) {
  (order, spans) = (List.filled_by(20, at => at), List.filled(20, 1))
  var moved = copy order
  moved.insert(0, moved.remove(columns + Int(choice) % (20 - columns)))

  // Room to spare at the right shows which way a single column runs.
  original = Element { ..grid(order, spans, columns, 8), width: 60 * (columns + 1) * pixel }
  edition = Element { ..grid(moved, spans, columns, 8), width: original.width + px(1) }
  expect blamed(original, edition).first() == "s"
}
