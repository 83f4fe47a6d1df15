// Mistakes that disturb several boxes, and the whole report for each.
import ./builders { box, flipped, kept, label, padded, pointing }
import ./checker
import ./layout { Element }
import ./report

fn wide_screen(take children: List<Element>) -> Element { box("s", 0, 360, children) }

fn report_on(original: Element, edition: Element, lists_knock_ons: Bool = false) -> Text {
  report.render(checker.check(original, edition), lists_knock_ons)
}

test "a list that's mirrored twice is blamed once, though its labels read properly" {
  parts: List<Element> = [
    box("icon", 16, 24),
    label(box("name", 56, 100)),
    pointing(box("go", 320, 24), :right),
  ]
  list = box("list", 0, 360, [box("r0", 0, 360, parts), box("r1", 0, 360, parts, y: 50)])
  expect report_on(wide_screen([list]), flipped(wide_screen([flipped(list)]))) == """
    s/list
      reflected: a flip reverses everything inside it (mirrored twice)

    1 box at fault, with 10 knock-on effects that --all would list.

    """
}

test "a row that's mirrored twice is blamed once, though its marked group reads properly" {
  title = label(box("title", 16, 100))
  phone = kept(box("phone", 56, 120, [label(box("code", 0, 40)), label(box("number", 48, 72))]))
  row = box("row", 0, 360, [box("icon", 16, 24), phone, pointing(box("go", 320, 24), :right)], 40)
  edition = flipped(wide_screen([flipped(title), flipped(row)]))
  expect report_on(wide_screen([title, row]), edition) == """
    s/row
      wrong order: its children start from the left, should start from the right (mirrored twice)

    1 box at fault, with 4 knock-on effects that --all would list.

    """
}

test "one label that wasn't turned back is its own mistake" {
  (head, body) = (label(box("head", 16, 328)), label(box("body", 16, 328, y: 32)))
  expect report_on(wide_screen([head, body]), flipped(wide_screen([flipped(head), body]))) == """
    s/body
      backwards: it's drawn as its mirror image (flipped, but should keep its direction)

    1 box at fault.

    """
}

test "a missing button is blamed, and not those that close up after it" {
  original = wide_screen([
    box("cut", 16, 40),
    box("copy", 64, 40),
    box("paste", 112, 40),
    box("share", 160, 40),
  ])
  edition = wide_screen([box("cut", 304, 40), box("paste", 256, 40), box("share", 208, 40)])
  expect report_on(original, edition, lists_knock_ons: true) == """
    s/copy
      missing: only the left-to-right edition has it
    s/paste
      [knock-on] misplaced: 64 px from its parent's right edge, should be 112
    s/share
      [knock-on] misplaced: 112 px from its parent's right edge, should be 160

    1 box at fault, with 2 knock-on effects.

    """
}

test "an extra box is blamed for those that it pushes along, but not for another row" {
  original = wide_screen([box("cut", 16, 40), box("copy", 64, 40), box("note", 16, 100, y: 40)])
  edition = wide_screen([
    box("cut", 304, 40),
    box("star", 276, 20),
    box("copy", 228, 40),
    box("note", 239, 100, y: 40),
  ])
  expect report_on(original, edition) == """
    s/star
      extra: only the right-to-left edition has it
    s/note
      misplaced: 21 px from its parent's right edge, should be 16

    2 boxes at fault, with 1 knock-on effect that --all would list.

    """
}

test "a missing box doesn't excuse one that failed to mirror" {
  name = box("label", 56, 100)
  expect report_on(wide_screen([box("icon", 16, 24), name]), wide_screen([name])) == """
    s/icon
      missing: only the left-to-right edition has it
    s/label
      misplaced: 204 px from its parent's right edge, should be 56 (failed to mirror)

    2 boxes at fault.

    """
}

fn field(hint_width: Int) -> Element {
  wide_screen([padded(box("field", 16, 328, [label(box("hint", 24, hint_width))]), 24, 8)])
}

test "a field that wasn't mirrored at all is blamed, and not its one hint" {
  expect report_on(field(80), field(60), lists_knock_ons: true) == """
    s/field
      wrong side: its children start from the left, should start from the right (failed to mirror)
      swapped padding: 24 px left and 8 right, should be 8 px left and 24 right (failed to mirror)
    s/field/hint
      [knock-on] misplaced: 244 px from its parent's right edge, should be 24 (failed to mirror)

    1 box at fault, with 1 knock-on effect.

    """
}

test "a bar that wasn't mirrored at all is blamed, though its title is centered" {
  bar = padded(box("bar", 0, 360, [label(box("title", 130, 100)), box("close", 328, 24)]), 24, 8)
  expect report_on(wide_screen([bar]), wide_screen([bar])) == """
    s/bar
      wrong order: its children start from the left, should start from the right (failed to mirror)
      swapped padding: 24 px left and 8 right, should be 8 px left and 24 right (failed to mirror)

    1 box at fault, with 1 knock-on effect that --all would list.

    """
}
