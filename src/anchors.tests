import ./builders { anchored, box, flipped, high, kept, label, padded, screen }
import ./checker
import ./findings
import ./layout { Element }
import ./report

fn wide_screen(take children: List<Element>) -> Element { box("s", 0, 360, children) }

// Returns a line for each fault, with the knock-on effects, in the report's words.
fn faults(original: Element, edition: Element) -> List<Text> {
  checker.check(original, edition).flat_map(finding => {
    finding.faults.map(fault => "{finding.path} {report.describe(fault)}")
  })
}

fn misplaced(actual: Int, expected: Int) -> Text {
  "misplaced: {actual} px from its parent's right edge, should be {expected}"
}

test "a form's fields follow its longest label" {
  original = wide_screen([
    label(box("name", 16, 60)),
    anchored(box("name-field", 104, 200), :start, "name email", :end),
    label(box("email", 16, 80, y: 30)),
    anchored(box("email-field", 104, 200, y: 30), :start, "name email", :end),
  ])
  var edition = wide_screen([
    label(box("name", 234, 110)),
    box("name-field", 26, 200),
    label(box("email", 274, 70, y: 30)),
    box("email-field", 26, 200, y: 30),
  ])
  expect faults(original, edition) == []

  // The list would let it stay.
  edition.children[3].x = 56_000
  expect faults(original, edition) == ["s/email-field {misplaced(104, 134)}"]
}

test "tabs stay centered on their points, at either pixel, and so does an underline" {
  original = wide_screen([
    anchored(box("chats", 40, 40), :center, at: :start),
    anchored(box("calls", 150, 60), :center),
    anchored(box("people", 275, 50), :center, at: :end),
    anchored(high(box("underline", 285, 30, y: 24), 2), :center, "people"),
  ])
  (x, expected): (Int, List<Text>) = each(
    (268, ["s/chats {misplaced(31, 30)}"]),
    (269, []),
    (270, []),
    (271, ["s/chats {misplaced(28, 29)}"]),
  )
  underline = high(box("underline", 45, 30, y: 24), 2)
  edition =
    wide_screen([box("chats", x, 61), box("calls", 160, 40), box("people", 20, 80), underline])
  expect faults(original, edition) == expected
}

test "start is the left inside a marked group" {
  hint = anchored(box("hint", 108, 40, y: 26), :end, "number")
  original = kept(box("phone", 16, 200, [box("code", 0, 40), box("number", 48, 100), hint]))
  edition = box("phone", 144, 200, [
    box("code", 0, 52),
    box("number", 60, 110),
    box("hint", 130, 40, y: 26),
  ])
  expect faults(wide_screen([original]), wide_screen([kept(edition)])) == []
}

test "a shortened label can't stay at the wrong edge, nor a badge where its button used to end" {
  original = wide_screen([
    anchored(label(box("title", 16, 328)), :start),
    high(box("send", 16, 100, y: 50), 40),
    anchored(box("badge", 106, 20, y: 40), :center, "send", :end),
  ])
  edition = wide_screen([
    anchored(label(box("title", 16, 200)), :end),
    high(box("send", 204, 140, y: 50), 40),
    box("badge", 234, 20, y: 40),
  ])
  expect faults(original, edition)
    == ["s/title {misplaced(144, 16)} (failed to mirror)", "s/badge {misplaced(106, 146)}"]
}

test "an anchor describes the original after its flips" {
  original = flipped(screen([anchored(box("a", 16, 268), :start)]))
  expect faults(original, screen([box("a", 184, 100)])) == []
  expect faults(original, flipped(screen([box("a", 16, 100)]))) == []
  expect faults(original, screen([box("a", 16, 100)])) == [
    "s reflected: a flip reverses everything inside it (mirrored twice)",
    "s/a [knock-on] {misplaced(184, 16)} (mirrored twice)",
  ]
}

test "where no width has changed, an anchored box has only the original's distance" {
  centered = anchored(Element { ..box("a", 0, 41), x: 129_500 }, :center)
  expect faults(screen([centered]), screen([box("a", 130, 41)]))
    == ["s/a {misplaced(129, 130)} (failed to mirror)"]
}

test "a named sibling that's out of place is taken where it should be, through any chain" {
  original = screen([
    anchored(box("c", 66, 10, y: 40), :start, "b", :end),
    anchored(box("b", 56, 10, y: 20), :start, "a", :end),
    box("a", 16, 40),
  ])
  edition = screen([box("a", 229, 50), box("b", 222, 12, y: 20), box("c", 212, 10, y: 40)])
  expect faults(original, edition) == ["s/a {misplaced(21, 16)}"]
}

test "a named sibling's place keeps its fraction" {
  // The first box should start at 10.4 and end at 30.7.
  first = Element { ..box("a", 0, 10), x: 10_400 }
  second = anchored(Element { ..box("b", 0, 10, y: 20), x: 20_400 }, :start, "a", :end)
  edition =
    screen([Element { ..first, x: 264_700, width: 20_300 }, Element { ..second, x: 259_300 }])
  expect faults(screen([each(first, anchored(first, :start)), second]), edition)
    == ["s/a {misplaced(15, 10)}"]
}

test "a named sibling on the wrong side is taken at its own mirror image" {
  // The list lets b stay at 60 or be pushed to 80, and the second is nearer to where it is.
  original =
    screen([box("a", 0, 20), box("b", 60, 20), anchored(box("dot", 60, 10, y: 20), :start, "b")])
  edition = screen([box("a", 260, 40), box("b", 60, 20), box("dot", 230, 10, y: 20)])
  expect faults(original, edition) == ["s/b {misplaced(220, 60)} (failed to mirror)"]
}

test "a parent is blamed for the direction or the padding that has moved its anchored boxes" {
  badge = anchored(box("badge", 56, 10, y: 20), :start, "a", :end)
  original = padded(screen([anchored(box("a", 16, 40), :start), badge]), 16, 8)
  (a, moved, right_padding) = each((16, 76, 16), (232, 222, 8))
  edition = padded(
    screen([box("a", a, 60), box("badge", moved, 10, y: 20)]),
    24 - right_padding,
    right_padding,
  )
  expect findings.without_knock_ons(checker.check(original, edition)).map(it => it.path) == ["s"]
}

test "an anchored box at its place can still be in the wrong order" {
  original = screen([anchored(box("a", 16, 20), :end), anchored(box("b", 40, 20), :start)])
  expect faults(original, box("s", 0, 350, [box("a", 264, 20), box("b", 290, 20)]))
    == ["s/a wrong order: should come before b"]
}
