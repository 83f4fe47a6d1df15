// Compares the checker with a plain model, box by box, on disorderly screens.
import ./answers { blamed }
import ./builders { pixel }
import ./checker
import ./findings { Fault, Finding }
import ./layout { Element, Padding }
import ./screen_model { Judged, Place }
import ./sketches { Scale, Sketch }

fn any_editions(sketch: Sketch) -> (Element, Element) {
  scale = each(Scale.all)
  var (original, edition) = sketch.editions(scale, can_resize: each(false, true))
  if each(false, true) { sketch.attach(edit original, scale) }
  (original, edition)
}

fn unattached_editions(sketch: Sketch) -> (Element, Element) {
  sketch.editions(each(Scale.all), can_resize: each(false, true))
}

// Returns a box's faults, without saying which of them are knock-on effects.
fn faults_at(found: [Finding], path: Str) -> List<Fault> {
  found.filter(finding => finding.path == path).flat_map(finding => {
    finding.faults.map(fault => Fault { ..fault, is_knock_on: false })
  })
}

test "a screen passes exactly when the model says so" (sketch: Sketch) {
  (original, edition) = any_editions(sketch)
  expect checker.check(original, edition).is_empty()
    == screen_model.judge(original, edition).all(box => box.is_right())
}

test "padding, arrows, drawing and lone boxes are reported as the model says" (sketch: Sketch) {
  (original, edition) = any_editions(sketch)
  found = checker.check(original, edition)
  judged = screen_model.judge(original, edition)
  expect found.all(finding => judged.any(box => box.path == finding.path))
  for box in judged {
    expect box.details == faults_at(found, box.path).filter(fault => {
      fault.problem is :padding(_, _) | :arrow(_, _) | :backwards | :missing | :extra
    })
  }
}

fn expect_true_of_place(fault: Fault, place: Place) {
  expect if place.is_listed { fault.cause is none } else { place.causes.has(fault.cause) }
  if fault.problem is :order(sibling, belongs_before) {
    expect place.passed.has((sibling, belongs_before))
  }

  if fault.problem is :position(direction, actual, expected) {
    expect not place.is_listed and (direction, actual) == (place.direction, place.distance)
    expect place.listed.has(expected)
    if fault.cause is none {
      expect place.listed.all(other => (other - actual).abs() >= (expected - actual).abs())
    }
  }
}

test "each box that's outside the list is reported, with its true distances" (sketch: Sketch) {
  (original, edition) = any_editions(sketch)
  found = checker.check(original, edition)
  for box in screen_model.judge(original, edition) {
    place = box.place else continue
    if not place.is_known { continue }
    faults = faults_at(found, box.path)
      .filter(fault => { fault.problem is :position(_, _, _) | :order(_, _) })

    if not place.is_listed { expect faults.size == 1 }
    for fault in faults { expect_true_of_place(fault, place) }
  }
}

test "a parent's children are said to be in the wrong order exactly when they are" (
  sketch: Sketch,
) {
  (original, edition) = any_editions(sketch)
  found = checker.check(original, edition)
  judged = screen_model.judge(original, edition)
  for parent in judged {
    children =
      judged.filter(box => box.place is not none and box.path.cut_last('/').0 == parent.path)
    is_reported = faults_at(found, parent.path).any(it => it.problem is :reversed_children(_, true))
      or children.any(box => faults_at(found, box.path).any(it => it.problem is :order(_, _)))
    expect is_reported == children.any(box => box.place is some(place) and place.passed.size > 0)
  }
}

test "a screen with findings has a box to blame, and no box is listed twice" (sketch: Sketch) {
  (original, edition) = any_editions(sketch)
  found = checker.check(original, edition)
  expect findings.without_knock_ons(found).is_empty() == found.is_empty()
  expect Set.of(found.map(finding => finding.path)).size == found.size
}

// The model doesn't know the places that a parent's wrong padding can explain.
fn with_unpadded_parents(box: Element) -> Element {
  if box.children.is_empty() { return box }
  Element { ..box, padding: Padding {}, children: box.children.map(with_unpadded_parents) }
}

fn is_within(path: Str, outer: Str) -> Bool { "{path}/".starts_with("{outer}/") }

fn innermost_flip(judged: [Judged], path: Str) -> Text? {
  judged.last_where(box => box.changes_flip and is_within(path, box.path))?.path
}

test "a flip is blamed if what should mirror in it is wrong, and never if some of that is right" (
  sketch: Sketch,
) {
  set_time_limit(120s)
  (drawn, slipped) = unattached_editions(sketch)
  original = with_unpadded_parents(drawn)
  edition = Element { ..with_unpadded_parents(slipped), is_flipped: each(false, true) }
  found = checker.check(original, edition)
  judged = screen_model.judge(original, edition)
  for flip in judged.filter(box => box.changes_flip) {
    affected = judged.filter(box => is_within(box.path, flip.path))
    faults = faults_at(found, flip.path)
      .filter(fault => { fault.problem is not :position(_, _, _) | :order(_, _) })
    if affected.any(box => box.mirrored.has(true)) {
      expect faults.all(fault => fault.problem is not :reflected_contents)
    } else if affected.any(box => {
      box.mirrored.has(false) and innermost_flip(judged, box.path) == flip.path
    }) {
      expect faults.any(fault => fault.cause is not none)
      for finding in findings.without_knock_ons(found) {
        if finding.path.starts_with("{flip.path}/") {
          expect finding.faults.all(fault => fault.cause is none)
        }
      }
    }
  }
}

fn without_lone_boxes(box: Element, other: Element) -> Element {
  children = box.children.filter_map(child => {
    without_lone_boxes(child, try other.children.first_where(same => same.id == child.id))
  })

  Element { ..box, children }
}

// Returns what's wrong with a box's place, unless that has a cause, which a flip may be blamed for.
fn slip_at(found: [Finding], path: Str) -> Fault? {
  finding = try found.first_where(finding => finding.path == path)
  finding.faults.first_where(fault => {
    fault.cause is none and fault.problem is :position(_, _, _) | :order(_, _)
  })
}

test "a missing or extra box excuses the misplaced boxes in its row, and no others" (
  sketch: Sketch,
  choice: u8,
) {
  var (original, edition) = unattached_editions(sketch)
  if edition.children.is_empty() { return }
  lone = Int(choice) % edition.children.size
  _ = if each(false, true) { original.children.remove(lone) } else { edition.children.remove(lone) }

  found = checker.check(original, edition)
  if_paired =
    checker.check(without_lone_boxes(original, edition), without_lone_boxes(edition, original))
  for box in screen_model.judge(original, edition) {
    place = box.place else continue
    if place.may_close_up { continue }
    var expected = slip_at(if_paired, box.path)
    if edit expected is some(fault) {
      if place.is_beside_lone_box and fault.problem is :position(_, _, _) {
        fault.is_knock_on = true
      }
    }

    expect slip_at(found, box.path) == expected
  }
}

// Marks each box that both editions have, and the screen, as optional or not.
fn with_paired_optional(box: Element, other: Element, is_optional: Bool) -> Element {
  children = box.children.map(child => {
    same = other.children.first_where(same => same.id == child.id) else return copy child
    with_paired_optional(child, same, is_optional)
  })

  Element { ..box, is_optional, children }
}

test "`optional` changes nothing on a box that both editions have" (sketch: Sketch) {
  (original, edition) = any_editions(sketch)
  is_optional = each(false, true)
  expect checker.check(
    with_paired_optional(original, edition, is_optional),
    with_paired_optional(edition, original, is_optional),
  ) == checker.check(original, edition)
}

fn without_own_optional_boxes(box: Element, other: Element) -> Element {
  children = box.children.filter_map(child => {
    match other.children.first_where(same => same.id == child.id) {
      some(same) => without_own_optional_boxes(child, same)
      none => if child.is_optional { none } else { copy child }
    }
  })

  Element { ..box, children }
}

test "without anchors and wraps, an optional box is as good as deleted, unless it's in a row" (
  sketch: Sketch,
) {
  (original, edition) = unattached_editions(sketch)
  found = checker.check(original, edition)
  if_deleted = checker.check(
    without_own_optional_boxes(original, edition),
    without_own_optional_boxes(edition, original),
  )
  if if_deleted.is_empty()
      or screen_model.judge(original, edition).all(box => box.place?.may_close_up != true) {
    expect found == if_deleted
  }
}

test "moving a container changes nothing that's found inside it" (sketch: Sketch, pixels: i8) {
  (original, edition) = any_editions(sketch)
  found = checker.check(original, edition)
  for index, container in edition.children.first_items(2) {
    var moved = copy edition
    moved.children[index].x += Int(pixels) * pixel
    expect faults_inside(checker.check(original, moved), container)
      == faults_inside(found, container)
  }
}

fn faults_inside(found: [Finding], container: Element) -> List<(Text, List<Fault>)> {
  inside = found.filter(finding => finding.path.starts_with("s/{container.id}/"))
  inside.map(finding => (copy finding.path, faults_at(inside, finding.path)))
}

test "the order in which siblings are listed doesn't change which boxes are blamed" (
  sketch: Sketch,
) {
  (original, edition) = any_editions(sketch)
  expect checker.check(original, listed_backwards(edition)).sorted_by(finding => finding.path[..])
    == checker.check(original, edition).sorted_by(finding => finding.path[..])
  expect blamed(listed_backwards(original), edition).sorted() == blamed(original, edition).sorted()
}

fn listed_backwards(box: Element) -> Element {
  Element { ..box, children: box.children.reversed().map(child => listed_backwards(child)) }
}
