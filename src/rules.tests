// Tries the rules in NOTES.md on generated screens.
import ./answers { blamed }
import ./builders { mirrored }
import ./checker
import ./designs { Design, Edition, change_box, source_edition }
import ./layout { Element, Padding }

const translated = Edition { is_translated: true, is_mirrored: true }
const untranslated = Edition { is_translated: false, is_mirrored: true }

test "a correctly mirrored screen is never flagged" (design: Design) {
  edition =
    design.lay_out("s", Edition { ..each(translated, untranslated), uses_flips: each(false, true) })
  expect checker.check(design.lay_out("s", source_edition), edition) == []
}

test "a box that's moved is blamed, and nothing else is" (
  design: Design,
  turns: List<u8>,
  pixels: i8,
) {
  var edition = design.lay_out("s", untranslated)
  path = change_box(edit edition, turns, box => box.x += Int(pixels) * 1_000_000)
  if path == "s" or pixels == 0 { return }
  expect blamed(design.lay_out("s", source_edition), edition) == [path]
}

test "swapped padding is blamed on its box" (design: Design, turns: List<u8>) {
  var edition = design.lay_out("s", translated)
  path = change_box(edit edition, turns, box => {
    box.padding = Padding { left: box.padding.right, right: box.padding.left }
  })

  if edition == design.lay_out("s", translated) { return }
  expect blamed(design.lay_out("s", source_edition), edition) == [path]
}

test "a misdirected arrow is blamed on its box" (design: Design, turns: List<u8>) {
  var edition = design.lay_out("s", translated)
  path = change_box(edit edition, turns, box => {
    box.arrow = if box.arrow == :left { :right } else { :left }
  })

  expect blamed(design.lay_out("s", source_edition), edition) == [path]
}

test "a reversed row is blamed on itself, unless only one child moves" (
  design: Design,
  turns: List<u8>,
) {
  var edition = design.lay_out("s", untranslated), moved = List<Text>()
  path = change_box(edit edition, turns, box => {
    for edit child in box.children {
      x = box.width - child.x - child.width
      if x != child.x { moved.push(child.id) }
      child.x = x
    }
  })

  if moved.size >= 2 {
    expect blamed(design.lay_out("s", source_edition), edition) == [path]
  }
}

test "a reversed row never passes, whatever its widths" (design: Design, turns: List<u8>) {
  var edition = design.lay_out("s", translated), is_row = false
  path = change_box(edit edition, turns, box => {
    is_row = box.children is [first, second, ..] and second.y < first.y + first.height
    box = mirrored(box)
  })

  if not is_row { return }
  [culprit] = blamed(design.lay_out("s", source_edition), edition)
    else panic("exactly one box should be blamed")
  expect culprit == path or culprit.cut_last('/').0 == path
}

// Whether reflecting the box would change anything that the checker looks at.
fn shows_a_flip(design: Design, box: Element, is_in_marked_group: Bool) -> Bool {
  is_kept = is_in_marked_group or design.mark is not none
  box.has_text
    or box.arrow is not none
    or box.padding.left != box.padding.right
    or (is_kept and box.children.is_empty())
    or box.children.any(child => (2 * child.x + child.width - box.width).abs() >= 1_000_000)
    or List.filled_by(box.children.size, index => index).any(index => {
      shows_a_flip(design.children[index], box.children[index], is_kept)
    })
}

test "a stray flip is blamed on its box, if it shows" (design: Design) {
  var edition = design.lay_out("s", untranslated)
  edition.is_flipped = not edition.is_flipped
  if shows_a_flip(design, edition, false) {
    expect blamed(design.lay_out("s", source_edition), edition) == ["s"]
  }
}

test "a stray flip is never blamed on another box" (design: Design, turns: List<u8>) {
  var edition = design.lay_out("s", untranslated)
  path = change_box(edit edition, turns, box => box.is_flipped = not box.is_flipped)
  expect blamed(design.lay_out("s", source_edition), edition).all(culprit => culprit == path)
}

// Whether the box has a part that should mirror, and that would look different if it did.
fn has_a_direction(box: Element) -> Bool {
  not box.keeps_direction
    and (box.arrow is not none
      or box.padding.left != box.padding.right
      or box.children.any(child => (2 * child.x + child.width - box.width).abs() >= 1_000_000)
      or box.children.any(has_a_direction))
}

test "a flip that undoes the screen's is blamed once, whatever text and marks are in it" (
  design: Design,
) {
  list = design.lay_out("list", source_edition)
  original = Element { id: "s", x: 0, width: list.width, height: list.height, children: [list] }
  var edition = Element { ..original, is_flipped: true }
  edition.children[0].is_flipped = not list.is_flipped

  culprits = blamed(original, edition)
  if has_a_direction(list) { expect culprits == ["s/list"] }
  expect culprits.all(culprit => culprit == "s/list")
}
