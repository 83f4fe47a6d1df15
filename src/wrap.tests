import ./answers { blamed, faults, knock_on, misplaced, mistakes, report_on }
import ./builders {
  anchored, box, high, kept, mirrored, optional, padded, px, wide_screen, wrapping,
}
import ./layout { Element }

fn chip(id: Str, x: Int, width: Int, line: Int = 0) -> Element {
  high(box(id, x, width, y: 40 * line), 32)
}

fn tags(take chips: List<Element>) -> Element { wrapping(padded(wide_screen(chips), 16, 16), 8) }

fn four_chips() -> List<Element> {
  [chip("a", 16, 100), chip("b", 124, 100), chip("c", 232, 100), chip("d", 16, 80, line: 1)]
}

fn longer_chips() -> List<Element> {
  [
    chip("a", 16, 130),
    chip("b", 154, 130),
    chip("c", 16, 110, line: 1),
    chip("d", 134, 70, line: 1),
  ]
}

test "the edition may break its lines anywhere, and an anchored box doesn't flow" {
  original = tags(four_chips() + [anchored(chip("clear", 304, 40, line: 1), :end)])
  expect faults(original, mirrored(tags(longer_chips() + [chip("clear", 290, 54, line: 1)]))) == []
}

test "a wrap that wasn't mirrored is blamed, and not its boxes" {
  expect report_on(tags(four_chips()), tags(longer_chips())) == """
    s
      wrong order: its children start from the left, should start from the right (failed to mirror)

    1 box at fault, with 4 knock-on effects that --all would list.

    """
}

test "a marked wrap flows from the left" {
  expect faults(kept(tags(four_chips())), tags(longer_chips())) == []
}

test "a box can't stay where the list would let it, and one that keeps the gap follows it" {
  edition =
    tags([chip("a", 16, 90), chip("b", 124, 100), chip("c", 232, 100), chip("d", 16, 80, line: 1)])
  expect faults(tags(four_chips()), mirrored(edition))
    == ["s/b {misplaced(124, 114)}", "s/c {knock_on(232, 222)}"]
}

test "a box follows the one before it on the edition's line, and only if it keeps the gap" {
  (x, fault) = each((139, knock_on(139, 134)), (140, misplaced(140, 134)))
  edition = tags(longer_chips()[..2] + [chip("c", 21, 110, line: 1), chip("d", x, 70, line: 1)])
  expect faults(tags(four_chips()), mirrored(edition)) == ["s/c {misplaced(21, 16)}", "s/d {fault}"]
}

test "where no width has changed, a wrapped box has only the original's distance" {
  uneven = tags([chip("a", 20, 100), chip("b", 130, 100)])
  expect faults(uneven, mirrored(uneven)) == []

  edition = tags(four_chips()[..2] + [chip("c", 16, 100, line: 1), chip("d", 124, 80, line: 1)])
  expect faults(tags(four_chips()), mirrored(edition))
    == ["s/c {misplaced(16, 232)}", "s/d {knock_on(124, 16)}"]
}

test "padding that has moved the lines is blamed, and not their boxes" {
  var edition = mirrored(padded(tags(longer_chips()), 16, 20))
  for edit child in edition.children { child.x -= px(4) }
  expect mistakes(tags(four_chips()), edition)
    == ["s wrong padding: 16 px left and 20 right, should be 16 px left and 16 right"]
}

test "a box can be anchored to a wrapped one, on whichever line that is" {
  dot = anchored(high(box("dot", 328, 8, y: -8), 8), :center, "c", :end)
  edition = tags(longer_chips() + [high(box("dot", 122, 8, y: 32), 8)])
  expect faults(tags(four_chips() + [dot]), mirrored(edition)) == []
}

test "a box on a line above one that it should follow is a wrong order, though both are at their distances" {
  original = tags([chip("a", 16, 140), chip("b", 164, 120), chip("c", 16, 120, line: 1)])
  edition = tags([chip("a", 194, 150), chip("c", 76, 110), chip("b", 234, 110, line: 1)])
  expect report_on(original, edition) == """
    s/b
      wrong order: should come before c

    1 box at fault.

    """
}

// Makes a wrap of one-letter boxes, with a word for each line.
fn spelled(lines: Str, width: Int) -> Element {
  var chips = List<Element>()
  for line, word in lines.words().list() {
    for at in 0..word.size {
      chips.push(chip(word[at..at + 1], 16 + at * (width + 8), width, line))
    }
  }

  tags(chips)
}

test "a wrong order in a wrap is blamed as in a row" {
  (lines, expected): (Str, List<Text>) = each(
    ("a bcde f", []),
    ("abcdef", []),
    ("ab dc ef", ["s/c wrong order: should come before d"]),
    ("fab cde", ["s/f wrong order: should come after a"]),
    ("bcd ef a", ["s/a wrong order: should come before b"]),
    (
      "ac b df e",
      ["s/b wrong order: should come before c", "s/e wrong order: should come before f"],
    ),
  )
  expect mistakes(spelled("abc def", 40), mirrored(spelled(lines, 44))) == expected
}

test "two lines that have changed places are a wrong order, even if no width has changed" {
  expect faults(spelled("a b", 40), mirrored(spelled("b a", 40)))
    == ["s/a wrong order: should come before b"]
}

test "boxes that share a row only through a tall one are on one line" {
  (a, b, c) = (box("a", 16, 40), high(box("b", 64, 40), 40), box("c", 112, 40, y: 20))
  edition = tags([box("a", 16, 50, y: 20), high(box("b", 74, 40), 40), box("c", 122, 40)])
  expect faults(tags([c, b, a]), mirrored(edition)) == []
}

test "a box is blamed where wrong orders go round in a circle" {
  // a comes before b, which is left of the tall box, which is left of a.
  rail = anchored(high(box("rail", 100, 4), 72), :start)
  original = tags([chip("a", 200, 40), chip("b", 16, 40, line: 1), rail])
  edition = tags([chip("a", 20, 40, line: 1), chip("b", 190, 40), Element { ..rail, x: px(110) }])
  expect mistakes(original, mirrored(edition)) == ["s/b wrong order: should come after a"]
}

test "a missing or extra box is blamed alone, however the later lines flow" {
  (lines, culprit) = each(("bcd ef", "a"), ("abd ef", "c"), ("xab cde f", "x"), ("abc xde f", "x"))
  expect mistakes(spelled("abc def", 104), mirrored(spelled(lines, each(100, 104))))
      .map(line => copy line[..3])
    == ["s/{culprit}"]
}

test "boxes that flow to their places after a wrap loses one aren't listed" {
  original = [chip("work", 16, 100), chip("family", 124, 90), chip("travel", 222, 110)]
  edition = [chip("work", 244, 100), chip("travel", 126, 110), chip("sport", 38, 80)]
  sport = chip("sport", 16, 80, line: 1)
  expect report_on(tags(original + [sport]), tags(edition), lists_knock_ons: true) == """
    s/family
      missing: only the left-to-right edition has it

    1 box at fault.

    """
}

test "a wrap that has lost or gained a box gives the same places, whether or not widths change" {
  (original, width) = (spelled("abc def", 104), each(100, 104))
  expect faults(original, mirrored(spelled("bcd ef", width)))
    == ["s/a missing: only the left-to-right edition has it"]

  extra = "s/x extra: only the right-to-left edition has it"
  expect faults(original, mirrored(spelled("abx cde f", width))) == [extra]

  // The extra box takes up no room on its line.
  expect faults(original, mirrored(spelled("axb cde f", width)))
    == [extra, "s/b {knock_on(32 + 2 * width, 24 + width)}"]
}

test "after a wrap loses a box, the original's distance is no longer a place" {
  edition = tags([chip("a", 16, 100), chip("c", 232, 100), chip("d", 16, 80, line: 1)])
  expect faults(tags(four_chips()), mirrored(edition))
    == ["s/b missing: only the left-to-right edition has it", "s/c {knock_on(232, 124)}"]
}

test "an anchored box follows one that has flowed" {
  dot = anchored(high(box("dot", 328, 8, y: -8), 8), :center, "c", :end)
  edition = tags([chip("a", 16, 100), chip("c", 124, 100), Element { ..dot, x: px(220) }])
  expect faults(tags(four_chips()[..3] + [dot]), mirrored(edition))
    == ["s/b missing: only the left-to-right edition has it"]
}

test "a wrap that has only lost an anchored box keeps the original's distances" {
  uneven = [chip("a", 20, 100), chip("b", 130, 100)]
  original = tags([anchored(chip("clear", 304, 40, line: 1), :end)] + uneven)
  expect faults(original, mirrored(tags(uneven)))
    == ["s/clear missing: only the left-to-right edition has it"]
}

fn with_optional(take parent: Element, id: Str) -> Element {
  var changed = parent
  for edit child in changed.children { child.is_optional = child.id == id }
  changed
}

test "a wrap that flows on without an optional box passes, and one that leaves a hole doesn't" {
  original = with_optional(spelled("abc def", 104), "b")
  expect faults(original, mirrored(spelled("acd ef", each(100, 104)))) == []

  var edition = mirrored(spelled("abc def", 104))
  _ = edition.children.remove(1)
  expect faults(original, edition) == ["s/c {misplaced(240, 128)}"]
}

test "an edition's optional box pushes boxes along its line, and to the next" {
  edition = with_optional(spelled(each("abx cde f", "xab cde f", "abc dxe f"), 104), "x")
  expect faults(spelled("abc def", 104), mirrored(edition)) == []
}

test "a box that's left under an edition's optional one is blamed" {
  chips = [chip("a", 16, 100), chip("b", 124, 100)]
  expect faults(tags(chips), mirrored(tags([optional(chip("x", 16, 100))] + chips)))
    == ["s/a {misplaced(16, 124)}", "s/b {knock_on(124, 232)}"]
}

test "an optional box takes no room unless it starts where the next box should" {
  (original, stray) = (tags([chip("a", 16, 100)]), optional(chip("x", 17, 100)))
  expect faults(original, mirrored(tags([stray, chip("a", 16, 100)]))) == []
  expect faults(original, mirrored(tags([stray, chip("a", 125, 100)])))
    == ["s/a {misplaced(125, 16)}"]
}

test "a misplaced box doesn't excuse one that's left under the optional box after it" {
  edition = tags([chip("a", 21, 100), optional(chip("x", 124, 100)), chip("b", 129, 100)])
  expect faults(tags([chip("a", 16, 100), chip("b", 124, 100)]), mirrored(edition))
    == ["s/a {misplaced(21, 16)}", "s/b {misplaced(129, 232)}"]
}

test "a missing box doesn't excuse a slip on another line" {
  var edition = mirrored(spelled("ab def", each(100, 104)))
  edition.children[4].x -= px(3)
  expect mistakes(spelled("abc def", 104), edition).map(line => copy line[..3]) == ["s/c", "s/f"]
}

test "which box of a circle is blamed doesn't depend on how the export lists them" {
  rails = [
    anchored(high(box("rail", 100, 4), 72), :start),
    anchored(high(box("rod", 120, 4), 72), :start),
  ]
  chips = [
    chip("a", 200, 30),
    chip("b", 250, 30),
    chip("c", 16, 30, line: 1),
    chip("d", 56, 30, line: 1),
  ]
  var listed = List<Element>()
  listed.extend(rails)
  listed.extend(chips)
  (x, other_x) = (each(10, 110, 300), each(30, 140, 320))
  edition = mirrored(tags([
    chip("a", each(20, 160), 30, line: 1),
    chip("b", each(60, 200), 30, line: each(0, 1)),
    chip("c", 190, 30),
    chip("d", each(70, 240), 30),
    high(box("rail", x, 4), 72),
    high(box("rod", other_x, 4), 72),
  ]))
  culprits = [listed, listed.reversed()].map(children => Set.of(blamed(tags(children), edition)))
  expect culprits[0] == culprits[1] and not culprits[0].is_empty()
}

test "a tall box joins its line, though only the original has it" {
  is_optional = each(true, false)
  offer = Element { ..high(box("offer", 124, 100), 60), is_optional }
  original = tags([box("a", 16, 100, y: 20), offer, box("b", 232, 100)])
  missing: List<Text> = if is_optional {
    []
  } else {
    ["s/offer missing: only the left-to-right edition has it"]
  }

  expect faults(original, mirrored(tags([box("a", 16, 100), box("b", 124, 100)]))) == missing
  expect faults(original, mirrored(tags([box("b", 16, 100), box("a", 124, 100)])))
    == missing + ["s/a wrong order: should come before b", "s/b {knock_on(16, 124)}"]
}

test "a tall box joins its line, though only the edition has it" {
  is_optional = each(true, false)
  banner = Element { ..high(box("banner", 232, 100), 60), is_optional }
  edition = tags([box("a", 16, 100, y: 20), box("b", 124, 100), banner])
  extra: List<Text> = if is_optional {
    []
  } else {
    ["s/banner extra: only the right-to-left edition has it"]
  }

  expect faults(tags([box("a", 16, 100), box("b", 124, 100)]), mirrored(edition)) == extra
}

test "a tall box that only one edition has joins two whole lines, whose order is then blamed" {
  chips = [chip("a", 16, 100), chip("b", 124, 100), chip("c", 16, 100, line: 1)]
  banner = optional(high(box("banner", 232, 100), 72))
  expect faults(tags(chips), mirrored(tags(chips + [banner])))
    == ["s/c wrong order: should come after b"]
}

test "a tile that moves up its column is blamed, and not the nine that it passed" {
  edition = mirrored(spelled("jab cde fgh ikl", 104))
  expect report_on(spelled("abc def ghi jkl", 104), edition) == """
    s/j
      wrong order: should come after a

    1 box at fault, with 9 knock-on effects that --all would list.

    """
}

test "tiles that are pushed onto their mirror images don't get their wrap blamed" {
  (before, after) = each(("ab cd ef", "fa bc de"), ("abc def", "fab cde"))
  width = if before.find(' ') == 2 { 160 } else { 104 }
  expect mistakes(spelled(before, width), mirrored(spelled(after, width)))
    == ["s/f wrong order: should come after a (failed to mirror)"]
}
