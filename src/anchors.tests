import ./answers { blamed, faults, knock_on, misplaced, report_on }
import ./builders { anchored, box, flipped, high, kept, label, padded, px, screen, wide_screen }
import ./layout { Element }

test "a form's fields follow its longest label" {
  original = wide_screen([
    label(box("name", 16, 60)),
    anchored(box("name-field", 104, 200), :start, "name email", :end),
    label(box("email", 16, 80, y: 30)),
    anchored(box("email-field", 104, 200, y: 30), :start, "name email", :end),
  ])
  var edition = wide_screen([
    label(box("name", 234, 110)),
    box("name-field", 26, 200),
    label(box("email", 274, 70, y: 30)),
    box("email-field", 26, 200, y: 30),
  ])
  expect faults(original, edition) == []

  // The list would let it stay.
  edition.children[3].x = px(56)
  expect faults(original, edition) == ["s/email-field {misplaced(104, 134)}"]
}

test "tabs stay centered on their points, at either pixel, and so does an underline" {
  original = wide_screen([
    anchored(box("chats", 40, 40), :center, at: :start),
    anchored(box("calls", 150, 60), :center),
    anchored(box("people", 275, 50), :center, at: :end),
    anchored(high(box("underline", 285, 30, y: 24), 2), :center, "people"),
  ])
  (x, expected): (Int, List<Text>) = each(
    (268, ["s/chats {misplaced(31, 30)}"]),
    (269, []),
    (270, []),
    (271, ["s/chats {misplaced(28, 29)}"]),
  )
  underline = high(box("underline", 45, 30, y: 24), 2)
  edition =
    wide_screen([box("chats", x, 61), box("calls", 160, 40), box("people", 20, 80), underline])
  expect faults(original, edition) == expected
}

test "start is the left inside a marked group" {
  hint = anchored(box("hint", 108, 40, y: 26), :end, "number")
  original = kept(box("phone", 16, 200, [box("code", 0, 40), box("number", 48, 100), hint]))
  edition = box("phone", 144, 200, [
    box("code", 0, 52),
    box("number", 60, 110),
    box("hint", 130, 40, y: 26),
  ])
  expect faults(wide_screen([original]), wide_screen([kept(edition)])) == []
}

test "a shortened label can't stay at the wrong edge, nor a badge where its button used to end" {
  original = wide_screen([
    anchored(label(box("title", 16, 328)), :start),
    high(box("send", 16, 100, y: 50), 40),
    anchored(box("badge", 106, 20, y: 40), :center, "send", :end),
  ])
  edition = wide_screen([
    anchored(label(box("title", 16, 200)), :end),
    high(box("send", 204, 140, y: 50), 40),
    box("badge", 234, 20, y: 40),
  ])
  expect faults(original, edition)
    == ["s/title {misplaced(144, 16)} (failed to mirror)", "s/badge {misplaced(106, 146)}"]
}

test "an anchor describes the original after its flips" {
  original = flipped(screen([anchored(box("a", 16, 268), :start)]))
  expect faults(original, screen([box("a", 184, 100)])) == []
  expect faults(original, flipped(screen([box("a", 16, 100)]))) == []
  expect faults(original, screen([box("a", 16, 100)])) == [
    "s reflected: a flip reverses everything inside it (mirrored twice)",
    "s/a [knock-on] {misplaced(184, 16)} (mirrored twice)",
  ]
}

test "where no width has changed, an anchored box has only the original's distance" {
  centered = anchored(Element { ..box("a", 0, 41), x: px(129.5) }, :center)
  expect faults(screen([centered]), screen([box("a", 130, 41)]))
    == ["s/a {misplaced(129, 130)} (failed to mirror)"]
}

test "a named sibling that's out of place is taken where it should be, through any chain" {
  original = screen([
    anchored(box("c", 66, 10, y: 40), :start, "b", :end),
    anchored(box("b", 56, 10, y: 20), :start, "a", :end),
    box("a", 16, 40),
  ])
  edition = screen([box("a", 229, 50), box("b", 222, 12, y: 20), box("c", 212, 10, y: 40)])
  expect faults(original, edition) == ["s/a {misplaced(21, 16)}"]
}

test "a named sibling's place keeps its fraction" {
  // The first box should start at 10.4 and end at 30.7.
  first = Element { ..box("a", 0, 10), x: px(10.4) }
  second = anchored(Element { ..box("b", 0, 10, y: 20), x: px(20.4) }, :start, "a", :end)
  edition =
    screen([Element { ..first, x: px(264.7), width: px(20.3) }, Element { ..second, x: px(259.3) }])
  expect faults(screen([each(first, anchored(first, :start)), second]), edition)
    == ["s/a {misplaced(15, 10)}"]
}

test "a named sibling on the wrong side is taken at its own mirror image" {
  // The list lets b stay at 60 or be pushed to 80, and the second is nearer to where it is.
  original =
    screen([box("a", 0, 20), box("b", 60, 20), anchored(box("dot", 60, 10, y: 20), :start, "b")])
  edition = screen([box("a", 260, 40), box("b", 60, 20), box("dot", 230, 10, y: 20)])
  expect faults(original, edition) == ["s/b {misplaced(220, 60)} (failed to mirror)"]
}

test "a parent is blamed for the direction or the padding that has moved its anchored boxes" {
  badge = anchored(box("badge", 56, 10, y: 20), :start, "a", :end)
  original = padded(screen([anchored(box("a", 16, 40), :start), badge]), 16, 8)
  (a, moved, right_padding) = each((16, 76, 16), (232, 222, 8))
  edition = padded(
    screen([box("a", a, 60), box("badge", moved, 10, y: 20)]),
    24 - right_padding,
    right_padding,
  )
  expect blamed(original, edition) == ["s"]
}

test "an anchored box at its place can still be in the wrong order" {
  original = screen([anchored(box("a", 16, 20), :end), anchored(box("b", 40, 20), :start)])
  expect faults(original, box("s", 0, 350, [box("a", 264, 20), box("b", 290, 20)]))
    == ["s/a wrong order: should come before b"]
}

test "a box that names a misplaced sibling is a knock-on effect, wherever it is" {
  original = screen([box("a", 16, 40), anchored(box("dot", 56, 10, y: 20), :start, "a", :end)])
  (width, x) = (each(40, 50), each(100, 229))
  edition = screen([box("a", 279 - width, width), box("dot", x, 10, y: 20)])
  expect faults(original, edition)
    == ["s/a {misplaced(21, 16)}", "s/dot {knock_on(290 - x, 16 + width)}"]
}

test "keeping its gap from a misplaced neighbor doesn't excuse an anchored box" {
  original = screen([box("a", 16, 40), anchored(box("b", 64, 40), :start), box("c", 112, 40)])
  edition = screen([box("a", 239, 40), box("b", 191, 40), box("c", 143, 40)])
  expect faults(original, edition)
    == ["s/a {misplaced(21, 16)}", "s/b {misplaced(69, 64)}", "s/c {knock_on(117, 112)}"]
}

fn price_row() -> List<Element> {
  price = anchored(box("price", 252, 60), :end, "chevron", :start)
  [box("item", 16, 100), price, box("chevron", 320, 24)].map(it => high(it, 24))
}

fn slipped_price_row() -> List<Element> {
  [box("item", 264, 80), box("price", 54, 44), box("chevron", 22, 24)].map(it => high(it, 24))
}

test "of boxes that would only excuse each other, the one with no anchor is blamed" {
  edition = wide_screen(slipped_price_row())
  expect report_on(wide_screen(price_row()), edition, lists_knock_ons: true) == """
    s/price
      [knock-on] misplaced: 262 px from its parent's right edge, should be 268
    s/chevron
      misplaced: 314 px from its parent's right edge, should be 320

    1 box at fault, with 1 knock-on effect.

    """
}

test "that box is blamed though another is too, unless the other is an excuse for them" {
  var original = wide_screen(price_row() + [box("note", 330, 10, y: 40)])
  edition = wide_screen(slipped_price_row() + [box("note", 5, 10, y: 40)])
  (price, note) = ("s/price {knock_on(262, 268)}", "s/note {misplaced(345, 330)}")
  expect faults(original, edition) == [price, "s/chevron {misplaced(314, 320)}", note]

  original.children[1] = anchored(original.children[1], :end, "chevron note", :start)
  expect faults(original, edition) == [price, "s/chevron {knock_on(314, 320)}", note]
}

test "only the leftmost of a ring is blamed, and not a box further left that follows the ring" {
  original = screen([
    anchored(box("tag", 0, 10, y: 40), :start, "a"),
    box("note", 20, 10, y: 40),
    box("c", 140, 10),
    box("b", 120, 10),
    anchored(box("a", 100, 10), :start, "c"),
  ])
  var edition = copy original
  for edit child in edition.children { child.x = px(287) - child.x }
  expect faults(original, edition) == [
    "s/tag {knock_on(3, 0)}",
    "s/note {knock_on(23, 20)}",
    "s/c {knock_on(143, 140)}",
    "s/b {misplaced(123, 120)}",
    "s/a {knock_on(103, 100)}",
  ]
}

test "if a named sibling is missing, the list gives the places, and a slip is a knock-on effect" {
  underline = anchored(high(box("underline", 100, 60, y: 22), 2), :start, "calls")
  original = wide_screen([box("chats", 16, 60), box("calls", 100, 60), underline])
  (x, expected): (Int, List<Text>) = each(
    (210, []),
    (190, ["s/underline {knock_on(120, 100)}"]),
    (100, ["s/underline {knock_on(210, 100)} (failed to mirror)"]),
  )
  edition = wide_screen([box("chats", 264, 80), high(box("underline", x, 50, y: 22), 2)])
  expect faults(original, edition)
    == ["s/calls missing: only the left-to-right edition has it"] + expected
}

test "anchors lift the limits on a narrow flexible gap and on a tall box" {
  // The gap of 10 px is the flexible one.
  row = [
    box("a", 0, 100),
    anchored(box("b", 110, 80), :end, "c", :start),
    anchored(box("c", 230, 70), :end),
  ]
  expect faults(screen(row), screen([box("a", 220, 80), box("b", 100, 90), box("c", 0, 60)])) == []

  avatar = anchored(high(box("avatar", 108, 40), 40), :start, "name status", :end)
  original = screen([box("name", 0, 100), box("status", 0, 60, y: 20), avatar])
  edition = screen([
    box("name", 200, 100),
    box("status", 170, 130, y: 20),
    Element { ..avatar, x: px(122) },
  ])
  expect faults(original, edition) == []
}
