// Plants one mistake in a generated design, and expects the report's exact words for it.
import ./answers { blamed, mistakes }
import ./builders { mirror_x, mirrored, pixel, px }
import ./checker
import ./designs { Design }
import ./findings { Fault }
import ./layout { Element, Padding }
import ./report
import ./spots { Screen, Spot }

type Nudge = Int where 1 <= it <= 5  // too little to pass a neighbor

fn any_screen(design: Design) -> Screen {
  Screen.of(design, is_translated: each(false, true), uses_flips: each(false, true))
}

fn untranslated_screen(design: Design) -> Screen {
  Screen.of(design, is_translated: false, uses_flips: each(false, true))
}

// Something in `spot` runs the wrong way. If it's all that a flip around it affects, then the flip
// is blamed, and it's a knock-on effect.
fn expect_reversed(screen: Screen, spot: Spot, mistake: Str) {
  line = "{mistake} {spot.cause()}"
  lines = mistakes(screen.original, screen.edition)
  if spot.flips.is_empty() or lines == [line] {
    expect lines == [line]
    return
  }

  found = checker.check(screen.original, screen.edition)
  [culprit] = findings.without_knock_ons(found) else panic("exactly one box should be blamed")
  expect (spot.flips + spot.groups).has(culprit.path)
  expect culprit.faults.map(fault => fault.problem) == [:reflected_contents]
  expect found.any(finding => finding.faults.any(fault => {
    "{finding.path} {report.describe(Fault { ..fault, is_knock_on: false })}" == line
  }))
}

test "a box that's a little off is reported with both distances" (
  design: Design,
  choice: u16,
  nudge: Nudge,
  is_nearer: Bool,
) {
  var screen = untranslated_screen(design)
  parent = screen.pick(choice, spot => not spot.box.children.is_empty()) else return
  index = Int(choice) % parent.box.children.size
  right = parent.box.children[index]
  moved = Element { ..right, x: right.x + if is_nearer { -nudge * pixel } else { nudge * pixel } }

  screen.change(parent, box => box.children[index] = moved)

  mistake = misplaced(parent, right, moved)
  if is_wrong_way(parent, right, moved) {
    expect_reversed(screen, parent, mistake)
  } else {
    expect mistakes(screen.original, screen.edition) == [mistake]
  }
}

fn misplaced(parent: Spot, right: Element, moved: Element) -> Text {
  "{parent.path}/{right.id} misplaced: {parent.distance_to(moved)} px from its parent's"
    + " {parent.leading_edge()} edge, should be {parent.distance_to(right)}"
}

// Whether the child is where its parent would put it if it ran the other way, with the padding on
// either side.
fn is_wrong_way(parent: Spot, right: Element, moved: Element) -> Bool {
  padding = parent.box.padding
  [0, padding.left - padding.right].any(shift => {
    other_way = Element { ..moved, x: mirror_x(moved, parent.box) + shift }
    parent.distance_to(other_way) == parent.distance_to(right)
  })
}

test "a box that's far out of place is all that's listed, whatever the widths and flips" (
  design: Design,
  choice: u16,
  is_to_the_left: Bool,
) {
  var screen = any_screen(design)
  spot = screen.pick(choice, spot => spot.path != "s") else return
  screen.change(spot, box => box.x += if is_to_the_left { px(-900_000) } else { px(900_000) })

  expect checker.check(screen.original, screen.edition).map(finding => finding.path) == [spot.path]
  expect mistakes(screen.original, screen.edition).size == 1
}

// Whether the child is off center, with no sibling beside it.
fn is_alone_on_one_side(child: Element, parent: Element) -> Bool {
  (2 * child.x + child.width - parent.width).abs() >= px(1)
    and parent.children.count(
      other => other.y < child.y + child.height and child.y < other.y + other.height
    ) == 1
}

test "a box that stays on the wrong side is blamed, whether or not it's marked" (
  design: Design,
  choice: u16,
) {
  var screen = untranslated_screen(design)
  parent = screen.pick(
    choice,
    spot => spot.box.children.any(child => is_alone_on_one_side(child, spot.box)),
  ) else return
  index = parent.box.children.find_where(child => is_alone_on_one_side(child, parent.box))
    else panic("it was picked for that")
  right = parent.box.children[index]
  moved = Element { ..right, x: mirror_x(right, parent.box) }
  screen.change(parent, box => box.children[index] = moved)

  expect_reversed(screen, parent, misplaced(parent, right, moved))
}

test "swapped padding is reported with both sides and its cause" (design: Design, choice: u16) {
  var screen = any_screen(design)
  spot = screen.pick(choice, spot => spot.box.padding.left != spot.box.padding.right) else return
  padding = spot.box.padding
  screen.change(spot, box => box.padding = Padding { left: padding.right, right: padding.left })

  sides = (padding.left / pixel, padding.right / pixel)
  (left, right) = if spot.is_backwards { (sides.1, sides.0) } else { sides }
  mistake = "{spot.path} swapped padding: {right} px left and {left} right,"
    + " should be {left} px left and {right} right"
  expect_reversed(screen, spot, mistake)
}

test "a misdirected arrow is reported with its cause" (design: Design, choice: u16) {
  var screen = any_screen(design)
  spot = screen.pick(choice, spot => spot.box.arrow is not none) else return
  screen.change(spot, box => box.arrow = if box.arrow == :left { :right } else { :left })

  is_left = (spot.box.arrow == :left) != spot.is_backwards
  (right, wrong) = if is_left { ("left", "right") } else { ("right", "left") }
  expect_reversed(
    screen,
    spot,
    "{spot.path} misdirected arrow: points {wrong}, should point {right}",
  )
}

// Whether the box has a row of two or more children, and nothing else.
fn is_row(box: Element) -> Bool {
  box.children.size >= 2 and box.children.all(a => box.children.all(b => a.y < b.y + b.height))
}

fn reversed_row(spot: Spot) -> Text {
  other_edge = if spot.is_kept { "right" } else { "left" }
  "{spot.path} wrong order: its children start from the {other_edge},"
    + " should start from the {spot.leading_edge()}"
}

test "a reversed row is reported with its cause" (design: Design, choice: u16) {
  var screen = untranslated_screen(design)
  spot = screen.pick(choice, spot => is_row(spot.box) and spot.box.children.size >= 3) else return
  screen.change(spot, box => box = mirrored(box))

  expect_reversed(screen, spot, reversed_row(spot))
}

test "a padded box that runs the wrong way is blamed alone, whatever its children" (
  design: Design,
  choice: u16,
) {
  var screen = Screen.of(design, is_translated: each(false, true), uses_flips: false)
  spot = screen.pick(choice, spot => {
    spot.box.padding.left != spot.box.padding.right and not spot.box.children.is_empty()
  }) else return

  screen.change(spot, box => {
    box.padding = Padding { left: box.padding.right, right: box.padding.left }
    box = mirrored(box)
  })

  expect blamed(screen.original, screen.edition) == [spot.path]
}

// Exchanges the child at `index` with the next one, and keeps the gap between them.
fn swap_neighbors(edit box: Element, index: Int) {
  (a, b) = (copy box.children[index], copy box.children[index + 1])
  ends = min(a.x, b.x) + max(a.x + a.width, b.x + b.width)
  box.children[index].x = ends - a.x - a.width
  box.children[index + 1].x = ends - b.x - b.width
}

test "of two swapped neighbors, the one that should come first is blamed" (
  design: Design,
  choice: u16,
) {
  var screen = untranslated_screen(design)
  row = screen.pick(choice, spot => is_row(spot.box)) else return
  index = Int(choice) % (row.box.children.size - 1)
  var swapped = copy row.box
  swap_neighbors(edit swapped, index)
  screen.change(row, box => box = copy swapped)

  mistake = "{row.path}/{index} wrong order: should come before {index + 1}"
  if not is_wrong_way(row, row.box.children[index], swapped.children[index]) {
    expect mistakes(screen.original, screen.edition) == [mistake]
  } else {
    // If those two are the whole row, and have changed sides, then the row is reversed.
    expect_reversed(
      screen,
      row,
      if swapped.children.size == 2 { reversed_row(row) } else { mistake },
    )
  }
}

test "two swapped neighbors are one wrong order, whatever their widths" (
  design: Design,
  choice: u16,
) {
  var screen = Screen.of(design, is_translated: true, uses_flips: false)
  row = screen.pick(choice, spot => is_row(spot.box)) else return
  index = Int(choice) % (row.box.children.size - 1)
  screen.change(row, box => swap_neighbors(edit box, index))

  [mistake] =
    mistakes(screen.original, screen.edition) else panic("exactly one mistake should be blamed")
  expect [
    "{row.path}/{index} wrong order: should come before {index + 1}",
    "{row.path}/{index + 1} wrong order: should come after {index}",
    reversed_row(row),
  ].has(mistake.trim_suffix(" {row.cause()}"))
}

test "a missing box is reported once, and its contents aren't" (design: Design, choice: u16) {
  var screen = untranslated_screen(design)
  parent = screen.pick(choice, spot => not spot.box.children.is_empty()) else return
  index = Int(choice) % parent.box.children.size
  screen.change(parent, box => _ = box.children.remove(index))

  expect mistakes(screen.original, screen.edition)
    == ["{parent.path}/{index} missing: only the left-to-right edition has it"]
}

test "an extra box is reported once, and its contents aren't" (design: Design, choice: u16, x: i8) {
  var screen = any_screen(design)
  parent = screen.pick(choice, _ => true) else return
  extra = builders.box("new", x, 30, [builders.flipped(builders.label(builders.box("text", 0, 9)))])
  screen.change(parent, box => box.children.insert(Int(choice) % (box.children.size + 1), extra))

  expect mistakes(screen.original, screen.edition)
    == ["{parent.path}/new extra: only the right-to-left edition has it"]
}
