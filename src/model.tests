// Compares the checker with a plain reading of the spec, on screens that are disorderly in ways
// that a layout engine's aren't: their boxes overlap, stick out, and sit between pixels.
import ./checker
import ./findings
import ./layout { Arrow, Element, Padding }

type Fifths = Int where 0 <= it <= 60  // of a pixel
type Line = Int where 0 <= it <= 2

// How a box in the edition differs from its correct mirror image.
type Slip = nudged(Fifths) | not_moved | same_padding | same_arrow | flipped | resized(Fifths)

data Sketch {
  x: Fifths,
  line: Line,
  width: Fifths,
  left: Fifths,
  right: Fifths,
  arrow: Arrow?,
  is_marked: Bool,
  has_text: Bool,
  slip: Slip?,
  children: List<Sketch>,
}

fn Sketch.original(self, id: Str) -> Element {
  Element {
    id,
    x: @x * 200,
    y: @line * 4000,
    width: @width * 200,
    height: 10_000,
    padding: Padding { left: @left * 200, right: @right * 200 },
    arrow: @arrow,
    keeps_direction: @is_marked,
    has_text: @has_text,
    children: List.filled_by(@children.size, index => @children[index].original("{index}")),
  }
}

fn turned(arrow: Arrow?) -> Arrow? {
  if arrow == :left { :right } else if arrow == :right { :left } else { arrow }
}

fn Sketch.edition(self, take original: Element, is_in_group: Bool, can_resize: Bool) -> Element {
  var box = original
  is_kept = is_in_group or @is_marked
  if (not is_kept) != (@slip == :same_arrow) { box.arrow = turned(box.arrow) }
  if (not is_kept) != (@slip == :same_padding) {
    box.padding = Padding { left: box.padding.right, right: box.padding.left }
  }

  if @slip is some(:nudged(fifths)) { box.x += fifths * 200 }
  if @slip is some(:resized(fifths)) and can_resize { box.width = fifths * 200 }
  box.is_flipped = @slip == :flipped

  for index, sketch in @children {
    var child = sketch.edition(box.children[index], is_kept, can_resize)
    if (not is_kept) != (sketch.slip == :not_moved) { child.x = box.width - child.x - child.width }
    box.children[index] = child
  }

  box
}

// Every distance here is a number of fifths, so none is near a half.
fn rounded(distance: Int) -> F64 { (F64(distance) / 1000.0).round() }

// The original has no flips, and both editions have the same widths.
fn is_right(original: Element, edition: Element, is_in_group: Bool, was_reflected: Bool) -> Bool {
  is_kept = is_in_group or original.keeps_direction
  is_reflected = was_reflected != edition.is_flipped
  is_picture = original.children.is_empty() and original.arrow is none
  if is_reflected and (original.has_text or (is_kept and is_picture)) { return false }

  // A flip does the mirroring, or else the designer has to.
  is_by_hand = is_kept == is_reflected
  padding = edition.padding
  sides = if is_by_hand { (padding.right, padding.left) } else { (padding.left, padding.right) }
  if rounded(sides.0) != rounded(original.padding.left) { return false }
  if rounded(sides.1) != rounded(original.padding.right) { return false }
  if original.arrow != if is_by_hand { turned(edition.arrow) } else { edition.arrow } {
    return false
  }

  for index, child in edition.children {
    distance = if is_by_hand { edition.width - child.x - child.width } else { child.x }
    if rounded(distance) != rounded(original.children[index].x) { return false }
    if not is_right(original.children[index], child, is_kept, is_reflected) { return false }
  }

  true
}

test "with the same widths, a screen passes exactly when the model says so" (sketch: Sketch) {
  original = sketch.original("s")
  edition = sketch.edition(original, false, false)
  expect checker.check(original, edition).is_empty() == is_right(original, edition, false, false)
}

test "a screen with findings has a box to blame, and no box is listed twice" (sketch: Sketch) {
  original = sketch.original("s")
  found = checker.check(original, sketch.edition(original, false, true))
  expect findings.without_knock_ons(found).is_empty() == found.is_empty()
  expect Set.of(found.map(finding => finding.path)).size == found.size
}
