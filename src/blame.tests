// Mistakes that disturb several boxes, and the whole report for each.
import ./answers { report_on }
import ./builders { box, flipped, kept, label, padded, pointing, wide_screen }
import ./layout { Element }

test "a list that's mirrored twice is blamed once, though its labels read properly" {
  parts: List<Element> = [
    box("icon", 16, 24),
    label(box("name", 56, 100)),
    pointing(box("go", 320, 24), :right),
  ]
  list = box("list", 0, 360, [box("r0", 0, 360, parts), box("r1", 0, 360, parts, y: 50)])
  expect report_on(wide_screen([list]), flipped(wide_screen([flipped(list)]))) == """
    s/list
      reflected: a flip reverses everything inside it (mirrored twice)

    1 box at fault, with 10 knock-on effects that --all would list.

    """
}

test "a row that's mirrored twice is blamed once, though its marked group reads properly" {
  title = label(box("title", 16, 100))
  phone = kept(box("phone", 56, 120, [label(box("code", 0, 40)), label(box("number", 48, 72))]))
  row = box("row", 0, 360, [box("icon", 16, 24), phone, pointing(box("go", 320, 24), :right)], 40)
  edition = flipped(wide_screen([flipped(title), flipped(row)]))
  expect report_on(wide_screen([title, row]), edition) == """
    s/row
      wrong order: its children start from the left, should start from the right (mirrored twice)

    1 box at fault, with 4 knock-on effects that --all would list.

    """
}

test "one label that wasn't turned back is its own mistake" {
  (head, body) = (label(box("head", 16, 328)), label(box("body", 16, 328, y: 32)))
  expect report_on(wide_screen([head, body]), flipped(wide_screen([flipped(head), body]))) == """
    s/body
      backwards: it's drawn as its mirror image (flipped, but should keep its direction)

    1 box at fault.

    """
}

test "a missing button is blamed, and not those that close up after it" {
  original = wide_screen([
    box("cut", 16, 40),
    box("copy", 64, 40),
    box("paste", 112, 40),
    box("share", 160, 40),
  ])
  edition = wide_screen([box("cut", 304, 40), box("paste", 256, 40), box("share", 208, 40)])
  expect report_on(original, edition, lists_knock_ons: true) == """
    s/copy
      missing: only the left-to-right edition has it
    s/paste
      [knock-on] misplaced: 64 px from its parent's right edge, should be 112
    s/share
      [knock-on] misplaced: 112 px from its parent's right edge, should be 160

    1 box at fault, with 2 knock-on effects.

    """
}

test "an extra box is blamed for those that it pushes along, but not for another row" {
  original = wide_screen([box("cut", 16, 40), box("copy", 64, 40), box("note", 16, 100, y: 40)])
  edition = wide_screen([
    box("cut", 304, 40),
    box("star", 276, 20),
    box("copy", 228, 40),
    box("note", 239, 100, y: 40),
  ])
  expect report_on(original, edition) == """
    s/star
      extra: only the right-to-left edition has it
    s/note
      misplaced: 21 px from its parent's right edge, should be 16

    2 boxes at fault, with 1 knock-on effect that --all would list.

    """
}

test "a missing box doesn't excuse one that failed to mirror" {
  name = box("label", 56, 100)
  expect report_on(wide_screen([box("icon", 16, 24), name]), wide_screen([name])) == """
    s/icon
      missing: only the left-to-right edition has it
    s/label
      misplaced: 204 px from its parent's right edge, should be 56 (failed to mirror)

    2 boxes at fault.

    """
}

fn field(hint_width: Int) -> Element {
  wide_screen([padded(box("field", 16, 328, [label(box("hint", 24, hint_width))]), 24, 8)])
}

test "a field that wasn't mirrored at all is blamed, and not its one hint" {
  expect report_on(field(80), field(60), lists_knock_ons: true) == """
    s/field
      wrong side: its children start from the left, should start from the right (failed to mirror)
      swapped padding: 24 px left and 8 right, should be 8 px left and 24 right (failed to mirror)
    s/field/hint
      [knock-on] misplaced: 244 px from its parent's right edge, should be 24 (failed to mirror)

    1 box at fault, with 1 knock-on effect.

    """
}

test "a bar that wasn't mirrored at all is blamed, though its title is centered" {
  bar = padded(box("bar", 0, 360, [label(box("title", 130, 100)), box("close", 328, 24)]), 24, 8)
  expect report_on(wide_screen([bar]), wide_screen([bar])) == """
    s/bar
      wrong order: its children start from the left, should start from the right (failed to mirror)
      swapped padding: 24 px left and 8 right, should be 8 px left and 24 right (failed to mirror)

    1 box at fault, with 1 knock-on effect that --all would list.

    """
}

test "a slip inside a misplaced card is a second mistake" {
  original = box("card", 16, 200, [box("icon", 8, 40), box("name", 56, 60)])
  edition = box("card", 16, 200, [box("icon", 152, 40), box("name", 81, 60)])
  expect report_on(wide_screen([original]), wide_screen([edition]), lists_knock_ons: true) == """
    s/card
      misplaced: 144 px from its parent's right edge, should be 16 (failed to mirror)
    s/card/name
      misplaced: 59 px from its parent's right edge, should be 56

    2 boxes at fault.

    """
}

test "a marked logo that's flipped and a marked row that's reversed are each blamed once" {
  original = wide_screen([
    kept(box("logo", 16, 40)),
    kept(box("phone", 16, 200, [box("code", 0, 50), box("number", 58, 120)], y: 40)),
  ])
  edition = wide_screen([
    flipped(box("logo", 304, 40)),
    box("phone", 144, 200, [box("code", 150, 50), box("number", 22, 120)], y: 40),
  ])
  expect report_on(original, edition) == """
    s/logo
      backwards: it's drawn as its mirror image (flipped, but should keep its direction)
    s/phone
      wrong order: its children start from the right, should start from the left (flipped, but should keep its direction)

    2 boxes at fault, with 2 knock-on effects that --all would list.

    """
}

test "each kind of wrong arrow is its own mistake" {
  original = wide_screen([
    pointing(box("back", 16, 24), :left),
    pointing(box("next", 16, 24, y: 30), :right),
    box("dot", 16, 24, y: 60),
    pointing(box("sort", 16, 24, y: 90), :up),
  ])
  edition = wide_screen([
    flipped(pointing(box("back", 320, 24), :right)),
    box("next", 320, 24, y: 30),
    pointing(box("dot", 320, 24, y: 60), :left),
    pointing(box("sort", 320, 24, y: 90), :down),
  ])
  expect report_on(original, edition, lists_knock_ons: true) == """
    s/back
      misdirected arrow: points left, should point right (mirrored twice)
    s/next
      missing arrow: should point left
    s/dot
      extra arrow: the left-to-right edition has none
    s/sort
      misdirected arrow: points down, should point up

    4 boxes at fault.

    """
}

test "a centered title and evenly spread tabs pass with their translated widths" {
  original = wide_screen([
    box("back", 16, 24),
    box("title", 130, 100),
    box("done", 284, 60),
    box("home", 0, 40, y: 40),
    box("find", 160, 40, y: 40),
    box("me", 320, 40, y: 40),
  ])
  edition = wide_screen([
    box("back", 320, 24),
    box("title", 120, 120),
    box("done", 16, 80),
    box("home", 300, 60, y: 40),
    box("find", 150, 40, y: 40),
    box("me", 0, 40, y: 40),
  ])
  expect report_on(original, edition, lists_knock_ons: true) == "No mistakes found.\n"
}

test "a button that jumps to the front is blamed, and not the three that it pushes along" {
  original = wide_screen([
    box("cut", 16, 40),
    box("copy", 64, 40),
    box("paste", 112, 40),
    box("share", 160, 40),
  ])
  edition = wide_screen([
    box("share", 304, 40),
    box("cut", 256, 40),
    box("copy", 208, 40),
    box("paste", 160, 40),
  ])
  expect report_on(original, edition) == """
    s/share
      wrong order: should come after cut

    1 box at fault, with 3 knock-on effects that --all would list.

    """
}
