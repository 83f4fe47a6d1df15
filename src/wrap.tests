import ./builders { anchored, box, high, kept, padded, wrapping }
import ./checker
import ./layout { Element }
import ./report
import ./reports { faults, knock_on, misplaced, wide_screen }

fn chip(id: Str, x: Int, width: Int, line: Int = 0) -> Element {
  high(box(id, x, width, y: 40 * line), 32)
}

fn tags(take chips: List<Element>) -> Element { wrapping(padded(wide_screen(chips), 16, 16), 8) }

// Takes boxes that are placed from the left, and places them from the right.
fn mirrored(parent: Element) -> Element {
  children =
    parent.children.map(child => Element { ..child, x: parent.width - child.x - child.width })
  Element { ..parent, children }
}

fn four_chips() -> List<Element> {
  [chip("a", 16, 100), chip("b", 124, 100), chip("c", 232, 100), chip("d", 16, 80, line: 1)]
}

fn longer_chips() -> List<Element> {
  [
    chip("a", 16, 130),
    chip("b", 154, 130),
    chip("c", 16, 110, line: 1),
    chip("d", 134, 70, line: 1),
  ]
}

test "the edition may break its lines anywhere, and an anchored box doesn't flow" {
  original = tags(four_chips() + [anchored(chip("clear", 304, 40, line: 1), :end)])
  expect faults(original, mirrored(tags(longer_chips() + [chip("clear", 290, 54, line: 1)]))) == []
}

test "a wrap that wasn't mirrored is blamed, and not its boxes" {
  expect report.render(checker.check(tags(four_chips()), tags(longer_chips())), false) == """
    s
      wrong order: its children start from the left, should start from the right (failed to mirror)

    1 box at fault, with 4 knock-on effects that --all would list.

    """
}

test "a marked wrap flows from the left" {
  expect faults(kept(tags(four_chips())), tags(longer_chips())) == []
}

test "a box can't stay where the list would let it, and one that keeps the gap follows it" {
  edition =
    tags([chip("a", 16, 90), chip("b", 124, 100), chip("c", 232, 100), chip("d", 16, 80, line: 1)])
  expect faults(tags(four_chips()), mirrored(edition))
    == ["s/b {misplaced(124, 114)}", "s/c {knock_on(232, 222)}"]
}

test "a box follows the one before it on the edition's line, and only if it keeps the gap" {
  (x, fault) = each((139, knock_on(139, 134)), (140, misplaced(140, 134)))
  edition = tags(longer_chips()[..2] + [chip("c", 21, 110, line: 1), chip("d", x, 70, line: 1)])
  expect faults(tags(four_chips()), mirrored(edition)) == ["s/c {misplaced(21, 16)}", "s/d {fault}"]
}

test "where no width has changed, a wrapped box has only the original's distance" {
  uneven = tags([chip("a", 20, 100), chip("b", 130, 100)])
  expect faults(uneven, mirrored(uneven)) == []

  edition = tags(four_chips()[..2] + [chip("c", 16, 100, line: 1), chip("d", 124, 80, line: 1)])
  expect faults(tags(four_chips()), mirrored(edition))
    == ["s/c {misplaced(16, 232)}", "s/d {knock_on(124, 16)}"]
}

test "padding that has moved the lines is blamed, and not their boxes" {
  var edition = mirrored(padded(tags(longer_chips()), 16, 20))
  for edit child in edition.children { child.x -= 4000 }
  expect faults(tags(four_chips()), edition).filter(line => not line.contains("[knock-on]"))
    == ["s wrong padding: 16 px left and 20 right, should be 16 px left and 16 right"]
}

test "a box can be anchored to a wrapped one, on whichever line that is" {
  dot = anchored(high(box("dot", 328, 8, y: -8), 8), :center, "c", :end)
  edition = tags(longer_chips() + [high(box("dot", 122, 8, y: 32), 8)])
  expect faults(tags(four_chips() + [dot]), mirrored(edition)) == []
}
