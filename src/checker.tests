import ./builders { box, kept, screen }
import ./report

// Returns a line for each fault, in the report's words.
fn mistakes(original: Element, edition: Element) -> List<Text> {
  check(original, edition).flat_map(finding => {
    finding.faults.map(fault => "{finding.path} {report.describe(fault)}")
  })
}

test "a box keeps its distance from the leading edge" {
  original = screen([box("a", 16, 40)])
  expect mistakes(original, screen([box("a", 244, 40)])) == []
  expect mistakes(original, screen([box("a", 243, 40)]))
    == ["s/a misplaced: 17 px from its parent's right edge, should be 16"]
  expect mistakes(original, original)
    == ["s/a misplaced: 244 px from its parent's right edge, should be 16 (failed to mirror)"]
}

test "distances are compared in whole pixels" {
  at = each((244_400, 0), (243_600, 0), (244_600, 1), (243_500, 1))
  edition = screen([Element { ..box("a", 0, 40), x: at.0 }])
  expect check(screen([box("a", 16, 40)]), edition).size == at.1
}

test "an export's rounding doesn't split a half pixel" {
  // These are 33.3125 wide, and 10.5 from the leading edge.
  original = Element { ..box("a", 0, 0), x: 10_500, width: 33_313 }
  expect mistakes(screen([original]), screen([Element { ..original, x: 256_188 }])) == []
}

test "a misplaced container is blamed once, and its children only for their own mistakes" {
  original = screen([box("card", 10, 100, [box("a", 5, 20), box("b", 30, 20)])])
  card = "s/card misplaced: 190 px from its parent's right edge, should be 10 (failed to mirror)"
  expect mistakes(original, screen([box("card", 10, 100, [box("a", 75, 20), box("b", 50, 20)])]))
    == [card]
  expect mistakes(original, screen([box("card", 10, 100, [box("a", 75, 20), box("b", 47, 20)])]))
    == [card, "s/card/b misplaced: 33 px from its parent's right edge, should be 30"]
}

test "a group that keeps its direction moves as a whole" {
  digits: List<Element> = [box("code", 0, 30, [box("plus", 2, 8)]), box("number", 35, 60)]
  original = screen([kept(box("phone", 10, 100, digits))])
  expect mistakes(original, screen([box("phone", 190, 100, digits)])) == []
  expect mistakes(original, original)
    == ["s/phone misplaced: 190 px from its parent's right edge, should be 10 (failed to mirror)"]
}

test "either edition can have the mark" {
  original = box("phone", 0, 100, [box("code", 0, 30)])
  edition = box("phone", 0, 100, [box("code", 70, 30)])
  fault = "phone/code misplaced: 70 px from its parent's left edge, should be 0"
    + " (flipped, but should keep its direction)"
  expect mistakes(kept(original), edition) == [fault]
  expect mistakes(original, kept(edition)) == [fault]
}

test "boxes are paired by id, and one that has no partner is reported once" {
  original = screen([box("a", 0, 10), box("b", 20, 10), box("c", 40, 10, [box("inner", 0, 5)])])
  edition = screen([box("d", 250, 10), box("b", 270, 10), box("a", 290, 10)])
  expect mistakes(original, edition) == [
    "s/c missing: only the left-to-right edition has it",
    "s/d extra: only the right-to-left edition has it",
  ]
}
