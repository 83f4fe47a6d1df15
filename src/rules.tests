// Tries the rules in NOTES.md on generated screens.
import ./answers { blamed, faults }
import ./builders { mirror_x, mirrored, pixel, px }
import ./designs { Design, source_edition }
import ./layout { Element, Padding }
import ./spots { Screen }

test "a correctly mirrored screen is never flagged" (design: Design) {
  screen = Screen.of(design, is_translated: each(true, false), uses_flips: each(false, true))
  expect faults(screen.original, screen.edition) == []
}

// Picks any box of a correct edition, changes it, and returns its path and those that are blamed.
fn plant(
  design: Design,
  choice: u16,
  is_translated: Bool,
  change: fn(edit Element),
) -> (Text, List<Text>) {
  var screen = Screen.of(design, is_translated, uses_flips: false)
  spot = screen.pick(choice, _ => true) else panic("the screen is a box")
  screen.change(spot, change)
  (spot.path, blamed(screen.original, screen.edition))
}

test "a box that's moved is blamed, and nothing else is" (design: Design, choice: u16, pixels: i8) {
  (path, culprits) =
    plant(design, choice, is_translated: false, box => box.x += Int(pixels) * pixel)
  if path == "s" or pixels == 0 { return }
  expect culprits == [path]
}

test "swapped padding is blamed on its box" (design: Design, choice: u16) {
  var is_uneven = false
  (path, culprits) = plant(design, choice, is_translated: true, box => {
    is_uneven = box.padding.left != box.padding.right
    box.padding = Padding { left: box.padding.right, right: box.padding.left }
  })

  if is_uneven { expect culprits == [path] }
}

test "a misdirected arrow is blamed on its box" (design: Design, choice: u16) {
  (path, culprits) = plant(design, choice, is_translated: true, box => {
    box.arrow = if box.arrow == :left { :right } else { :left }
  })

  expect culprits == [path]
}

test "a reversed row is blamed on itself, unless only one child moves" (
  design: Design,
  choice: u16,
) {
  var moved = 0
  (path, culprits) = plant(design, choice, is_translated: false, box => {
    moved = box.children.count(child => mirror_x(child, box) != child.x)
    box = mirrored(box)
  })

  if moved >= 2 { expect culprits == [path] }
}

test "a reversed row never passes, whatever its widths" (design: Design, choice: u16) {
  var is_row = false
  (path, culprits) = plant(design, choice, is_translated: true, box => {
    is_row = box.children is [first, second, ..] and second.y < first.y + first.height
    box = mirrored(box)
  })

  if not is_row { return }
  [culprit] = culprits else panic("exactly one box should be blamed")
  expect culprit == path or culprit.cut_last('/').0 == path
}

// Whether reflecting the box would change anything that the checker looks at.
fn shows_a_flip(design: Design, box: Element, is_in_marked_group: Bool) -> Bool {
  is_kept = is_in_marked_group or design.mark is not none
  box.has_text
    or box.arrow is not none
    or box.padding.left != box.padding.right
    or (is_kept and box.children.is_empty())
    or box.children.any(child => (2 * child.x + child.width - box.width).abs() >= px(1))
    or List.filled_by(box.children.size, index => index).any(index => {
      shows_a_flip(design.children[index], box.children[index], is_kept)
    })
}

test "a stray flip is blamed on its box, if it shows" (design: Design) {
  screen = Screen.of(design, is_translated: false, uses_flips: false)
  edition = Element { ..screen.edition, is_flipped: not screen.edition.is_flipped }
  if shows_a_flip(design, edition, false) { expect blamed(screen.original, edition) == ["s"] }
}

test "a stray flip is never blamed on another box" (design: Design, choice: u16) {
  (path, culprits) =
    plant(design, choice, is_translated: false, box => box.is_flipped = not box.is_flipped)
  expect culprits.all(culprit => culprit == path)
}

// Whether the box has a part that should mirror, and that would look different if it did.
fn has_a_direction(box: Element) -> Bool {
  not box.keeps_direction
    and (box.arrow is not none
      or box.padding.left != box.padding.right
      or box.children.any(child => (2 * child.x + child.width - box.width).abs() >= px(1))
      or box.children.any(has_a_direction))
}

test "a flip that undoes the screen's is blamed once, whatever text and marks are in it" (
  design: Design,
) {
  list = design.lay_out("list", source_edition)
  original = Element { id: "s", x: 0, width: list.width, height: list.height, children: [list] }
  var edition = Element { ..original, is_flipped: true }
  edition.children[0].is_flipped = not list.is_flipped

  culprits = blamed(original, edition)
  if has_a_direction(list) { expect culprits == ["s/list"] }
  expect culprits.all(culprit => culprit == "s/list")
}
