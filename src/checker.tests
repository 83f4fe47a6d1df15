import ./answers { mistakes }
import ./builders { box, flipped, high, kept, label, padded, pointing, px, screen }
import ./direction { Direction }

test "a box keeps its distance from the leading edge" {
  original = screen([box("a", 16, 40)])
  expect mistakes(original, screen([box("a", 244, 40)])) == []
  expect mistakes(original, screen([box("a", 243, 40)]))
    == ["s/a misplaced: 17 px from its parent's right edge, should be 16"]
  expect mistakes(original, original)
    == ["s/a misplaced: 244 px from its parent's right edge, should be 16 (failed to mirror)"]
}

test "distances are compared in whole pixels" {
  at = each((px(244.4), 0), (px(243.6), 0), (px(244.6), 1), (px(243.5), 1))
  edition = screen([Element { ..box("a", 0, 40), x: at.0 }])
  expect check(screen([box("a", 16, 40)]), edition).size == at.1
}

test "an export's rounding doesn't split a half pixel" {
  // These are 33.3125 wide, and 10.5 from the leading edge.
  original = Element { ..box("a", 0, 0), x: px(10.5), width: px(33.313) }
  expect mistakes(screen([original]), screen([Element { ..original, x: px(256.188) }])) == []
}

test "each distance is rounded, and not their difference" {
  (was, now, count) = each((px(10.3), px(10.6), 1), (px(9.6), px(10.4), 0))
  original = screen([Element { ..box("a", 0, 40), x: was }])
  expect check(original, screen([Element { ..box("a", 0, 40), x: px(260) - now }])).size == count
}

test "a width that differs by a fraction is a changed width" {
  // Centering it again would put it between 99 and 100 px from the edge.
  (width, count) = each((px(101), 1), (px(101.001), 0))
  original = box("a", 99, 101)
  expect check(screen([original]), screen([Element { ..original, width }])).size == count
}

test "a shorter label that filled its row passes at either edge" {
  expect mistakes(screen([box("a", 16, 268)]), screen([box("a", each(16, 184), 100)])) == []
}

test "the order of a column isn't compared" {
  original = screen([box("a", 16, 40), box("b", 16, 60, y: 20)])
  expect mistakes(original, screen([box("a", 244, 40, y: 20), box("b", 224, 60)])) == []
}

test "an id with a slash is printed as it is" {
  expect mistakes(screen([box("icons/back", 16, 40)]), screen([]))
    == ["s/icons/back missing: only the left-to-right edition has it"]
}

test "a misplaced container is blamed once, and its children only for their own mistakes" {
  original = screen([box("card", 10, 100, [box("a", 5, 20), box("b", 30, 20)])])
  card = "s/card misplaced: 190 px from its parent's right edge, should be 10 (failed to mirror)"
  expect mistakes(original, screen([box("card", 10, 100, [box("a", 75, 20), box("b", 50, 20)])]))
    == [card]
  expect mistakes(original, screen([box("card", 10, 100, [box("a", 75, 20), box("b", 47, 20)])]))
    == [card, "s/card/b misplaced: 33 px from its parent's right edge, should be 30"]
}

test "a group that keeps its direction moves as a whole" {
  digits: List<Element> = [box("code", 0, 30, [box("plus", 2, 8)]), box("number", 35, 60)]
  original = screen([kept(box("phone", 10, 100, digits))])
  expect mistakes(original, screen([box("phone", 190, 100, digits)])) == []
  expect mistakes(original, original)
    == ["s/phone misplaced: 190 px from its parent's right edge, should be 10 (failed to mirror)"]
}

test "either edition can have the mark" {
  original = box("phone", 0, 100, [box("code", 0, 30)])
  edition = box("phone", 0, 100, [box("code", 70, 30)])
  fault = "phone/code misplaced: 70 px from its parent's left edge, should be 0"
    + " (flipped, but should keep its direction)"
  expect mistakes(kept(original), edition) == [fault]
  expect mistakes(original, kept(edition)) == [fault]
}

test "boxes are paired by id, and one that has no partner is reported once" {
  original = screen([box("a", 0, 10), box("b", 20, 10), box("c", 40, 10, [box("inner", 0, 5)])])
  edition = screen([box("d", 250, 10), box("b", 270, 10), box("a", 290, 10)])
  expect mistakes(original, edition) == [
    "s/c missing: only the left-to-right edition has it",
    "s/d extra: only the right-to-left edition has it",
  ]
}

test "padding changes sides, unless the box keeps its direction" {
  original = padded(screen([]), 16, 8)
  mirrored = padded(screen([]), 8, 16)
  expect mistakes(original, mirrored) == []
  expect mistakes(kept(original), original) == []
  expect mistakes(original, original) == [
    "s swapped padding: 16 px left and 8 right, should be 8 px left and 16 right (failed to mirror)",
  ]
  expect mistakes(kept(original), mirrored) == [
    "s swapped padding: 8 px left and 16 right, should be 16 px left and 8 right"
      + " (flipped, but should keep its direction)",
  ]
  expect mistakes(original, padded(screen([]), 8, 15))
    == ["s wrong padding: 8 px left and 15 right, should be 8 px left and 16 right"]
}

test "an arrow turns around, unless it's vertical or keeps its direction" {
  plain = screen([])
  (left, right, up) = (pointing(plain, :left), pointing(plain, :right), pointing(plain, :up))
  expect mistakes(left, right) == []
  expect mistakes(up, up) == []
  expect mistakes(kept(right), right) == []
  expect mistakes(left, left)
    == ["s misdirected arrow: points left, should point right (failed to mirror)"]
  expect mistakes(kept(right), left) == [
    "s misdirected arrow: points left, should point right (flipped, but should keep its direction)",
  ]
  expect mistakes(up, left) == ["s misdirected arrow: points left, should point up"]
  expect mistakes(left, plain) == ["s missing arrow: should point right"]
  expect mistakes(plain, left) == ["s extra arrow: the left-to-right edition has none"]
}

test "a box with several faults is still blamed once" {
  original = screen([pointing(padded(box("a", 16, 40), 4, 0), :left)])
  expect check(original, original).map(finding => finding.faults.size) == [3]
}

test "a longer label pushes its own row, and no other" {
  original = screen([box("badge", 124, 20), box("label", 16, 100), box("below", 124, 20, y: 20)])
  (longer, below) = (box("label", 154, 130), box("below", 156, 20, y: 20))
  expect mistakes(original, screen([longer, box("badge", 126, 20), below])) == []
  expect mistakes(original, screen([longer, box("badge", 124, 20), below]))
    == ["s/badge misplaced: 156 px from its parent's right edge, should be 154"]
  expect mistakes(original, screen([longer, box("badge", 126, 20), box("below", 126, 20, y: 20)]))
    == ["s/below misplaced: 154 px from its parent's right edge, should be 124"]
}

test "a box can't stay where its neighbor has been pushed over it" {
  original = screen([box("label", 16, 60), box("icon", 108, 20), box("count", 136, 30)])
  (longer, count) = (box("label", 196, 88), box("count", 134, 30))
  expect mistakes(original, screen([longer, box("icon", 172, 20), count])) == []
  expect mistakes(original, screen([longer, box("icon", 144, 20), count]))
    == ["s/count misplaced: 136 px from its parent's right edge, should be 164"]
}

test "a box can't follow a shorter label to a place that's under its neighbor" {
  // At 16 px it's as far from both edges, so it's also where an unmirrored row would have it.
  (width, cause) = each((10, ""), (16, " (failed to mirror)"))
  original = screen([box("label", 16, 100), box("chip", 124, 60), box("close", 192, width)])
  edition = screen([box("label", 234, 50), box("chip", 116, 60), box("close", 158 - width, width)])
  expect mistakes(original, edition)
    == ["s/close misplaced: 142 px from its parent's right edge, should be 192{cause}"]
}

test "a box may stay if a shorter label has made room for a longer one" {
  original = screen([box("name", 0, 100), box("role", 108, 40), box("icon", 156, 20)])
  (shorter, icon) = (box("name", 230, 70), box("icon", 124, 20))
  expect mistakes(original, screen([shorter, box("role", 162, 60), icon])) == []
  expect mistakes(original, screen([shorter, box("role", 132, 60), icon]))
    == ["s/icon misplaced: 156 px from its parent's right edge, should be 176"]
}

test "a label that's placed by its old width is misplaced" {
  expect mistakes(screen([box("label", 16, 100)]), screen([box("label", 184, 70)]))
    == ["s/label misplaced: 46 px from its parent's right edge, should be 16"]
}

test "a button grows with its label" {
  original = box("button", 0, 100, [box("label", 12, 52), box("icon", 72, 16)])
  edition = box("button", 0, 130, [box("label", 36, 82), box("icon", 12, 16)])
  expect mistakes(original, edition) == []
}

test "a background isn't part of the row that it's behind" {
  original = screen([box("fill", 0, 100), box("label", 12, 52), box("icon", 72, 16)])
  edition = screen([box("fill", 170, 130), box("label", 206, 82), box("icon", 182, 16)])
  expect mistakes(original, edition) == []
}

test "a tall box pushes each line that's beside it" {
  original = screen([high(box("price", 0, 40), 40), box("a", 48, 90), box("b", 48, 60, y: 20)])
  (price, first) = (high(box("price", 245, 55), 40), box("a", 147, 90))
  expect mistakes(original, screen([price, first, box("b", 177, 60, y: 20)])) == []
  expect mistakes(original, screen([price, first, box("b", 192, 60, y: 20)]))
    == ["s/b misplaced: 48 px from its parent's right edge, should be 63"]
}

test "a tall box is pushed by the longest line before it, or of two, by the one that grows more" {
  (long_y, short_y) = each((0, 20), (20, 0))
  width = each(60, 100)
  original = screen([
    box("long", 0, 100, y: long_y),
    box("short", 0, width, y: short_y),
    high(box("icon", 108, 20), 40),
  ])
  lines: List<Element> = [
    box("long", 170, 130, y: long_y),
    box("short", 300 - width, width, y: short_y),
  ]
  expect mistakes(original, screen(lines + [high(box("icon", 142, 20), 40)])) == []
  expect mistakes(original, screen(lines + [high(box("icon", 172, 20), 40)]))
    == ["s/icon misplaced: 108 px from its parent's right edge, should be 138"]
}

test "a tall box may stay centered with the longest line after it" {
  (long_y, short_y) = each((0, 20), (20, 0))
  original = screen([
    high(box("icon", 86, 20), 40),
    box("long", 114, 100, y: long_y),
    box("short", 114, 60, y: short_y),
  ])
  edition = screen([
    high(box("icon", 204, 20), 40),
    box("long", 76, 120, y: long_y),
    box("short", 126, 60, y: short_y),
  ])
  expect mistakes(original, edition) == []
}

test "it makes no difference which of two stacked boxes is listed first" {
  var boxes: List<Element> = [box("shadow", 0, 100), box("label", 0, 100), box("icon", 108, 20)]
  if each(false, true) { boxes.swap(0, 1) }
  edition = screen([box("shadow", 200, 100), box("label", 170, 130), box("icon", 142, 20)])
  expect mistakes(screen(boxes), edition) == []
}

test "a line with no height is pushed along with its row" {
  line = Element { ..box("line", 64, 30, y: 10), height: 0 }
  original = screen([box("one", 16, 40), line, box("two", 102, 40)])
  (one, two) = (box("one", 224, 60), box("two", 138, 40))
  expect mistakes(original, screen([one, Element { ..line, x: px(186) }, two])) == []
  expect mistakes(original, screen([one, Element { ..line, x: px(206) }, two]))
    == ["s/line misplaced: 64 px from its parent's right edge, should be 84"]
}

test "a hairline that touches a label is pushed by it" {
  rule = Element { ..box("rule", 76, 0), width: each(px(0.333), 0) }
  original = screen([box("label", 16, 60), rule])
  longer = box("label", 204, 80)
  expect mistakes(original, screen([longer, Element { ..rule, x: px(204) - rule.width }])) == []
  expect mistakes(original, screen([longer, Element { ..rule, x: px(224) - rule.width }]))
    == ["s/rule misplaced: 76 px from its parent's right edge, should be 96"]
}

test "a label that's empty in the original pushes the box that it touches" {
  original = screen([box("prefix", 16, 0), box("amount", 16, 60)])
  expect mistakes(original, screen([box("prefix", 254, 30), box("amount", 194, 60)])) == []
}

test "swapped padding is blamed on the container, and not on the children that it moves" {
  original = padded(screen([box("a", 16, 40), box("b", 60, 40)]), 16, 8)
  swapped = "s swapped padding: 16 px left and 8 right, should be 8 px left and 16 right"
    + " (failed to mirror)"
  expect mistakes(original, padded(screen([box("a", 252, 40), box("b", 208, 40)]), 16, 8))
    == [swapped]
  expect mistakes(original, padded(screen([box("a", 244, 40), box("b", 200, 40)]), 16, 8))
    == [swapped]
  expect mistakes(original, padded(screen([box("a", 252, 40), box("b", 190, 40)]), 16, 8))
    == [swapped, "s/b misplaced: 70 px from its parent's right edge, should be 60"]
}

test "a gap that's too wide is blamed on the first box that it moves" {
  original = screen([box("a", 0, 40), box("b", 50, 40), box("c", 100, 40)])
  expect mistakes(original, screen([box("a", 260, 40), box("b", 205, 40), box("c", 155, 40)]))
    == ["s/b misplaced: 55 px from its parent's right edge, should be 50"]
}

test "padding that passes doesn't excuse a child" {
  original = padded(screen([Element { ..box("a", 0, 40), x: px(24.2) }]), 16, 0)
  edition = screen([Element { ..box("a", 0, 40), x: px(235.4) }])
  expect mistakes(original, Element { ..edition, padding: layout.Padding { right: px(16.4) } })
    == ["s/a misplaced: 25 px from its parent's right edge, should be 24"]
}

// Makes a screen with a row of one-letter boxes, which are listed from the leading edge.
fn row_of(letters: Str, direction: Direction) -> Element {
  screen(List.filled_by(letters.size, index => {
    box(
      letters[index..index + 1],
      if direction == :left_to_right { 30 * index } else { 280 - 30 * index },
      20,
    )
  }))
}

test "a wrong order is blamed on the box that jumped" {
  original = row_of("abcd", :left_to_right)
  expect mistakes(original, row_of("abcd", :right_to_left)) == []
  expect mistakes(original, row_of("acbd", :right_to_left))
    == ["s/b wrong order: should come before c"]
  expect mistakes(original, row_of("dabc", :right_to_left))
    == ["s/d wrong order: should come after a"]
  expect mistakes(original, row_of("bcda", :right_to_left))
    == ["s/a wrong order: should come before b"]
  expect mistakes(original, row_of("badc", :right_to_left))
    == ["s/a wrong order: should come before b", "s/c wrong order: should come before d"]
}

test "a box that stays behind is blamed, and not the sibling that passed it" {
  original = screen([box("icon", 16, 20), box("label", 44, 100)])
  expect mistakes(original, screen([box("icon", 16, 20), box("label", 156, 100)]))
    == ["s/icon wrong order: should come before label (failed to mirror)"]
}

test "a wrong order is found even if each box has a place that's allowed" {
  original = screen([box("a", 200, 10), box("b", 212, 10), box("label", 230, 60)])
  edition = screen([box("a", 90, 10), box("b", 108, 10), box("label", 10, 90)])
  expect mistakes(original, edition) == ["s/a wrong order: should come before b"]
}

test "a box that stays while its neighbor is pushed past it is blamed for their order" {
  original = screen([box("label", 0, 10), box("a", 50, 10), box("b", 62, 10)])
  edition = screen([box("label", 260, 40), box("a", 210, 10), box("b", 228, 10)])
  expect mistakes(original, edition) == ["s/b wrong order: should come after a"]
}

test "a missing box doesn't excuse a wrong order in its row, or any other mistake there" {
  original = row_of("abcd", :left_to_right)
  missing = "s/a missing: only the left-to-right edition has it"
  var edition = row_of("bcd", :right_to_left)
  expect mistakes(original, edition) == [missing]
  expect mistakes(original, row_of("cbd", :right_to_left))
    == [missing, "s/c wrong order: should come after b"]

  edition.children[0].arrow = :up
  expect mistakes(original, edition)
    == [missing, "s/b extra arrow: the left-to-right edition has none"]
}

test "a missing box's row is the one in the original, and an extra box's the one in the edition" {
  (original, lowered) = (box("a", 16, 40), box("a", 240, 40, y: 20))
  slip = "s/a misplaced: 20 px from its parent's right edge, should be 16"
  missing = "s/b missing: only the left-to-right edition has it"
  expect mistakes(screen([original, box("b", 100, 40)]), screen([lowered])) == [missing]
  expect mistakes(screen([original, box("b", 100, 40, y: 20)]), screen([lowered]))
    == [missing, slip]

  extra = "s/b extra: only the right-to-left edition has it"
  expect mistakes(screen([original]), screen([lowered, box("b", 100, 40, y: 20)])) == [extra]
  expect mistakes(screen([original]), screen([lowered, box("b", 100, 40)])) == [extra, slip]
}

const unmirrored_row = "wrong order: its children start from the left, should start from the right"
  + " (failed to mirror)"

test "a row that failed to mirror is blamed, and not its children" {
  original = row_of("abc", :left_to_right)
  expect mistakes(original, original) == ["s {unmirrored_row}"]
}

test "a child of an unmirrored row is measured against its neighbor the way that the row runs" {
  original = box("s", 0, 31, [box("a", 0, 7), box("b", 9, 4), box("c", 15, 5), box("d", 22, 9)])
  edition = box("s", 0, 31, [box("a", 0, 4), box("b", 6, 4), box("c", 12, 4), box("d", 18, 6)])
  expect mistakes(original, edition) == ["s {unmirrored_row}"]
}

test "a column that's on the wrong side is blamed, and not its children" {
  original = screen([box("title", 16, 100), box("subtitle", 16, 60, y: 20)])
  expect mistakes(original, original) == [
    "s wrong side: its children start from the left, should start from the right (failed to mirror)",
  ]
}

test "in a marked group too, padding and one child that run the wrong way are the group's mistake" {
  original = kept(padded(screen([box("a", 24, 40)]), 24, 8))
  cause = "(flipped, but should keep its direction)"
  expect mistakes(original, padded(screen([box("a", 236, 40)]), 8, 24)) == [
    "s wrong side: its children start from the right, should start from the left {cause}",
    "s swapped padding: 8 px left and 24 right, should be 24 px left and 8 right {cause}",
  ]
}

test "one child on the wrong side is its own mistake, unless the padding runs that way too" {
  (original, edition) = each(((24, 8), (8, 24)), ((24, 24), (24, 24)), ((24, 8), (24, 9)))
  row = screen([box("a", 24, 40)])
  found = mistakes(padded(row, original.0, original.1), padded(row, edition.0, edition.1))
  expect found.filter(line => not line.starts_with("s wrong padding"))
    == ["s/a misplaced: 236 px from its parent's right edge, should be 24 (failed to mirror)"]
}

test "unmirrored padding doesn't take the blame for a child, if another is on the right side" {
  a = box("a", 24, 40)
  original = padded(screen([a, box("b", 24, 40, y: 20)]), 24, 8)
  expect mistakes(original, padded(screen([a, box("b", each(236, 252), 40, y: 20)]), 24, 8)) == [
    "s swapped padding: 24 px left and 8 right, should be 8 px left and 24 right (failed to mirror)",
    "s/a misplaced: 236 px from its parent's right edge, should be 24 (failed to mirror)",
  ]
}

test "a child of an unmirrored row is still blamed for a mistake of its own" {
  edition = screen([box("a", 0, 20), box("b", 30, 20), box("c", 65, 20), box("d", 95, 20)])
  expect mistakes(row_of("abcd", :left_to_right), edition)
    == ["s {unmirrored_row}", "s/c misplaced: 215 px from its parent's right edge, should be 60"]
}

test "layout that's nested in an unmirrored row follows from it, but an arrow doesn't" {
  button = padded(box("button", 30, 100, [box("icon", 4, 10), box("label", 20, 50)]), 4, 0)
  original = screen([pointing(box("back", 0, 20), :left), button])
  expect mistakes(original, original) == [
    "s {unmirrored_row}",
    "s/back misdirected arrow: points left, should point right (failed to mirror)",
  ]
}

test "a box that's partly mirrored doesn't take its direction from an unmirrored row" {
  original = screen([box("a", 0, 20), padded(box("b", 30, 100, [box("icon", 4, 10)]), 2, 0)])
  edition = screen([box("a", 0, 20), padded(box("b", 30, 100, [box("icon", 86, 10)]), 2, 0)])
  expect mistakes(original, edition) == [
    "s {unmirrored_row}",
    "s/b swapped padding: 2 px left and 0 right, should be 0 px left and 2 right (failed to mirror)",
  ]
}

test "a group that should have kept its direction is blamed once" {
  expect mistakes(kept(row_of("abc", :left_to_right)), row_of("abc", :right_to_left)) == [
    "s wrong order: its children start from the right, should start from the left"
      + " (flipped, but should keep its direction)",
  ]
}

const backwards =
  "backwards: it's drawn as its mirror image (flipped, but should keep its direction)"

test "a flip mirrors a box and everything inside it" {
  original = padded(screen([box("a", 16, 100, [pointing(box("back", 4, 20), :left)])]), 16, 0)
  expect mistakes(original, flipped(original)) == []
  expect mistakes(flipped(original), original) == []
}

test "an arrow that's both turned and flipped is mirrored twice" {
  left = pointing(box("back", 0, 300), :left)
  twice = "s/back misdirected arrow: points left, should point right (mirrored twice)"
  expect mistakes(screen([left]), screen([flipped(pointing(left, :right))])) == [twice]
  expect mistakes(screen([left]), flipped(screen([flipped(left)]))) == [twice]
}

test "a row that's both rearranged and flipped is mirrored twice" {
  expect mistakes(row_of("abc", :left_to_right), flipped(row_of("abc", :right_to_left))) == [
    "s wrong order: its children start from the left, should start from the right (mirrored twice)",
  ]
}

test "text and marked pictures have to be flipped back inside a flipped parent" {
  (title, logo, swoosh) =
    (label(box("title", 0, 90)), kept(box("logo", 100, 20)), box("swoosh", 130, 20))
  original = screen([title, logo, swoosh])
  expect mistakes(original, flipped(screen([flipped(title), flipped(logo), swoosh]))) == []
  expect mistakes(original, flipped(original)) == ["s/title {backwards}", "s/logo {backwards}"]
}

test "text has to face forward whatever the original does, and a marked picture as it does there" {
  (title, logo) = (label(box("title", 0, 90)), kept(box("logo", 0, 20)))
  expect mistakes(flipped(title), flipped(title)) == ["title {backwards}"]
  expect mistakes(flipped(title), title) == []
  expect mistakes(flipped(logo), flipped(logo)) == []
  expect mistakes(flipped(logo), logo) == ["logo {backwards}"]
}

test "a marked picture can't be flipped, even if it points up or down" {
  trend = kept(pointing(box("trend", 0, 20), each(:up, :down)))
  expect mistakes(trend, trend) == []
  expect mistakes(trend, flipped(trend)) == ["trend {backwards}"]
}

test "a marked group that has lost its children isn't taken for a picture" {
  expect mistakes(kept(screen([box("logo", 0, 20)])), flipped(screen([])))
    == ["s/logo missing: only the left-to-right edition has it"]
}

test "a flip over a screen that's already mirrored is blamed, however deep its effects are" {
  original = screen([
    box("list", 0, 300, [
      box("a", 0, 300, [pointing(box("go", 270, 20), :right)]),
      box("b", 0, 300, [label(box("name", 16, 90))], y: 20),
    ]),
  ])
  edition = screen([
    box("list", 0, 300, [
      box("a", 0, 300, [pointing(box("go", 10, 20), :left)]),
      box("b", 0, 300, [label(box("name", 194, 90))], y: 20),
    ]),
  ])
  expect mistakes(original, edition) == []
  expect mistakes(original, flipped(edition))
    == ["s reflected: a flip reverses everything inside it (mirrored twice)"]
}

test "a marked group that's reflected is blamed once, whichever box has the flip" {
  phone =
    kept(box("phone", 0, 100, [label(box("code", 0, 30)), pointing(box("go", 80, 20), :right)]))
  fault = "s/phone wrong order: its children start from the right, should start from the left"
    + " (flipped, but should keep its direction)"
  expect mistakes(screen([phone]), screen([flipped(Element { ..phone, x: px(200) })])) == [fault]
  expect mistakes(screen([phone]), flipped(screen([phone]))) == [fault]
  expect mistakes(screen([phone]), flipped(screen([flipped(phone)]))) == []
}

test "a flip doesn't take the blame for a mistake that it didn't make" {
  original = screen([box("a", 16, 40), box("b", 16, 40, y: 20)])
  expect mistakes(original, flipped(screen([box("a", 16, 40), box("b", 244, 40, y: 20)])))
    == ["s/b misplaced: 244 px from its parent's right edge, should be 16 (mirrored twice)"]
  expect mistakes(screen([box("a", 16, 40)]), flipped(screen([box("a", 19, 40)])))
    == ["s/a misplaced: 19 px from its parent's right edge, should be 16"]
}

test "a stray flip is blamed for the marked groups and the other flips that it undoes" {
  logo = kept(box("logo", 0, 300))
  expect mistakes(screen([logo]), flipped(screen([logo]))) == [
    "s reflected: a flip reverses everything inside it (flipped, but should keep its direction)",
  ]

  back = pointing(box("back", 0, 20), :left)
  expect mistakes(screen([back]), flipped(screen([flipped(Element { ..back, x: px(280) })])))
    == ["s reflected: a flip reverses everything inside it (mirrored twice)"]
}

test "a reversed row in which only one box moves is blamed on that box" {
  original = screen([box("middle", 140, 20), box("last", 200, 20)])
  expect mistakes(original, original)
    == ["s/last wrong order: should come after middle (failed to mirror)"]
}

test "boxes that are out of place are blamed, even if one that isn't has passed more of them" {
  original = screen([box("a", 100, 20), box("b", 130, 20), box("c", 160, 20)])
  expect mistakes(original, screen([box("a", 180, 20), box("b", 270, 20), box("c", 240, 20)]))
    == ["s/b wrong order: should come after a", "s/c wrong order: should come after a"]
}

test "a parent isn't blamed if one of its children is on the right side" {
  (a, b) = (box("a", 16, 40), box("b", 16, 40, y: 20))
  fault = "misplaced: 244 px from its parent's right edge, should be 16 (failed to mirror)"
  expect mistakes(screen([a, b, box("c", 16, 40, y: 40)]), screen([a, b, box("c", 244, 40, y: 40)]))
    == ["s/a {fault}", "s/b {fault}"]
}

test "a box that keeps its gap from a misplaced label is a knock-on effect, whatever its width" {
  original = screen([box("label", 16, 100), box("badge", 124, 20)])
  expect mistakes(original, screen([box("label", 150, 130), box("badge", 122, 20)]))
    == ["s/label misplaced: 20 px from its parent's right edge, should be 16"]
}

test "a box on the wrong side should be at its own mirror image, if several places are allowed" {
  original = screen([box("label", 16, 100), box("badge", 124, 20)])
  expect mistakes(original, screen([box("label", 214, 70), box("badge", 94, 20)]))
    == ["s/badge misplaced: 186 px from its parent's right edge, should be 94 (failed to mirror)"]
}

test "of two boxes that end together and grow alike, a row goes through the last by id" {
  var boxes: List<Element> = [
    box("a", 0, 100),
    box("b", 50, 50),
    box("label", 0, 40),
    box("icon", 108, 20),
  ]
  if each(false, true) { boxes.swap(0, 1) }
  edition =
    screen([box("a", 200, 100), box("b", 170, 50), box("label", 230, 70), box("icon", 142, 20)])
  expect mistakes(screen(boxes), edition) == []
}

// Checks a row that failed to mirror, whose second box has these contents in each edition.
fn in_unmirrored_row(take original: Element, take edition: Element) -> List<Text> {
  first = box("a", 0, 20)
  mistakes(
    screen([first, Element { ..original, x: px(30) }]),
    screen([first, Element { ..edition, x: px(30) }]),
  )
}

test "a single box or a wrong order that's nested in an unmirrored row follows from it" {
  nested = each(
    box("b", 0, 100, [box("icon", 4, 10)]),
    box("b", 0, 100, [box("middle", 45, 10), box("last", 70, 10)]),
  )
  expect in_unmirrored_row(nested, nested) == ["s {unmirrored_row}"]
}

test "a box is partly mirrored if its padding is, or something deep inside it" {
  original = padded(box("b", 0, 100, [box("icon", 4, 10)]), 2, 0)
  expect in_unmirrored_row(original, padded(original, 0, 2)) == [
    "s {unmirrored_row}",
    "s/b/icon misplaced: 86 px from its parent's right edge, should be 4 (failed to mirror)",
  ]

  holding = padded(box("b", 0, 100, [box("fill", 0, 100, [box("icon", 4, 10)])]), 2, 0)
  edition = padded(box("b", 0, 100, [box("fill", 0, 100, [box("icon", 86, 10)])]), 2, 0)
  expect in_unmirrored_row(holding, edition) == [
    "s {unmirrored_row}",
    "s/b swapped padding: 2 px left and 0 right, should be 0 px left and 2 right (failed to mirror)",
  ]
}

test "a marked group neither takes its direction from an unmirrored row, nor shows one" {
  phone = kept(box("phone", 0, 100, [box("code", 0, 30)]))
  holding = padded(box("b", 0, 100, [phone]), 2, 0)
  expect in_unmirrored_row(holding, holding) == ["s {unmirrored_row}"]
  expect in_unmirrored_row(phone, kept(box("phone", 0, 100, [box("code", 70, 30)]))) == [
    "s {unmirrored_row}",
    "s/phone/code misplaced: 70 px from its parent's left edge, should be 0"
      + " (flipped, but should keep its direction)",
  ]
}

// Checks a flipped screen that has one box on the wrong side, and this part deep inside another.
fn beside_reversed_box(take original: Element, take edition: Element) -> List<Text> {
  mistakes(
    screen([box("a", 16, 40), box("fill", 0, 300, [original], y: 20)]),
    flipped(screen([box("a", 244, 40), box("fill", 0, 300, [edition], y: 20)])),
  )
}

test "a flip isn't blamed if any part that should mirror is the right way round, however deep" {
  plain = box("part", 0, 300)
  part = each(pointing(plain, :left), padded(plain, 4, 0), kept(box("part", 0, 20)))
  shown = if part.keeps_direction { flipped(part) } else { part }
  expect beside_reversed_box(part, shown)
    == ["s/a misplaced: 244 px from its parent's right edge, should be 16 (mirrored twice)"]
}

test "nothing that keeps its direction saves a flip, though it's the right way round" {
  plain = box("part", 0, 300)
  part = each(
    label(plain),
    kept(plain),
    kept(pointing(plain, :left)),
    kept(padded(plain, 4, 0)),
    kept(box("part", 0, 300, [box("code", 0, 30)])),
  )
  expect beside_reversed_box(part, flipped(part))
    == ["s reflected: a flip reverses everything inside it (mirrored twice)"]
}

test "a marked group that wasn't turned back is its own mistake, if some text was" {
  (title, phone) =
    (label(box("title", 0, 300)), kept(box("phone", 0, 300, [box("code", 0, 30)], 20)))
  expect mistakes(screen([title, phone]), flipped(screen([flipped(title), phone]))) == [
    "s/phone reflected: a flip reverses everything inside it (flipped, but should keep its direction)",
  ]
}

test "a stray flip doesn't excuse a mistake that has nothing to do with direction" {
  original = screen([box("a", 16, 40), box("b", 16, 40, y: 20)])
  expect mistakes(original, flipped(screen([box("a", 244, 40)]))) == [
    "s reflected: a flip reverses everything inside it (mirrored twice)",
    "s/b missing: only the left-to-right edition has it",
  ]
}

test "each of several flips is blamed, if the flip around them has reversed nothing else" {
  (a, b) = (box("a", 0, 300, [box("icon", 16, 20)]), box("b", 0, 300, [box("icon", 16, 20)], 20))
  fault = "reflected: a flip reverses everything inside it (mirrored twice)"
  expect mistakes(screen([a, b]), flipped(screen([flipped(a), flipped(b)])))
    == ["s/a {fault}", "s/b {fault}"]
}
