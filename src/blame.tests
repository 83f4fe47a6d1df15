// Mistakes that disturb several boxes, and the whole report for each.
import ./builders { box, flipped, kept, label, pointing }
import ./checker
import ./layout { Element }
import ./report

fn wide_screen(take children: List<Element>) -> Element { box("s", 0, 360, children) }

fn report_on(original: Element, edition: Element, lists_knock_ons: Bool = false) -> Text {
  report.render(checker.check(original, edition), lists_knock_ons)
}

test "a list that's mirrored twice is blamed once, though its labels read properly" {
  parts: List<Element> = [
    box("icon", 16, 24),
    label(box("name", 56, 100)),
    pointing(box("go", 320, 24), :right),
  ]
  list = box("list", 0, 360, [box("r0", 0, 360, parts), box("r1", 0, 360, parts, y: 50)])
  expect report_on(wide_screen([list]), flipped(wide_screen([flipped(list)]))) == """
    s/list
      reflected: a flip reverses everything inside it (mirrored twice)

    1 box at fault, with 10 knock-on effects that --all would list.

    """
}

test "a row that's mirrored twice is blamed once, though its marked group reads properly" {
  title = label(box("title", 16, 100))
  phone = kept(box("phone", 56, 120, [label(box("code", 0, 40)), label(box("number", 48, 72))]))
  row = box("row", 0, 360, [box("icon", 16, 24), phone, pointing(box("go", 320, 24), :right)], 40)
  edition = flipped(wide_screen([flipped(title), flipped(row)]))
  expect report_on(wide_screen([title, row]), edition) == """
    s/row
      wrong order: its children start from the left, should start from the right (mirrored twice)

    1 box at fault, with 4 knock-on effects that --all would list.

    """
}

test "one label that wasn't turned back is its own mistake" {
  (head, body) = (label(box("head", 16, 328)), label(box("body", 16, 328, y: 32)))
  expect report_on(wide_screen([head, body]), flipped(wide_screen([flipped(head), body]))) == """
    s/body
      backwards: it's drawn as its mirror image (flipped, but should keep its direction)

    1 box at fault.

    """
}
