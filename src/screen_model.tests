// A slow, plain reading of README.md and NOTES.md, which says what's wrong with each box, but not
// which box is to blame. It draws both editions first, and shares no code with the checker.
import ./direction { Direction }
import ./findings { Cause, Fault, Sides }
import ./layout { Anchor, Arrow, Element, Point }
import ./places_model { Frame, Slot, is_near, pixel, rounded }

// A box as the screen shows it, with its edges measured from the screen's.
data Drawn {
  source: Element,
  left: Int,
  right: Int,
  padding_left: Int,
  padding_right: Int,
  arrow: Arrow?,
  is_backwards: Bool,
  children: List<Drawn>,
  level: Int = 0,                       // the highest middle of its line, if it flows in one
  has_optional_in_a_row: Bool = false,  // among its children, in either edition
}

fn draw(box: Element, left: Int, is_parent_backwards: Bool) -> Drawn {
  (right, is_backwards) = (left + box.width, is_parent_backwards != box.is_flipped)
  Drawn {
    source: box,
    left,
    right,
    padding_left: if is_backwards { box.padding.right } else { box.padding.left },
    padding_right: if is_backwards { box.padding.left } else { box.padding.right },
    arrow: if is_backwards { turned(box.arrow) } else { box.arrow },
    is_backwards,
    children: box.children.map(child => {
      edge = if is_backwards { right - child.x - child.width } else { left + child.x }
      draw(child, edge, is_backwards)
    }),
  }
}

fn turned(arrow: Arrow?) -> Arrow? {
  if arrow == :left { :right } else if arrow == :right { :left } else { arrow }
}

fn Drawn.sides(self) -> Sides {
  Sides { left: rounded(@padding_left), right: rounded(@padding_right) }
}

// Where a box is in its parent, and where it may be, in whole pixels.
pub data Place {
  direction: Direction,
  distance: Int,
  listed: Set<Int>,
  is_listed: Bool,       // it's at one of those, or near enough before they're rounded
  is_known: Bool,        // false if it names a sibling that's out of place and has several places
  fits_other_way: Bool,  // it would be at a listed place if its parent ran the other way
  // each sibling that it passed, and whether it belongs before that one
  passed: List<(Text, Bool)>,
  is_beside_lone_box: Bool,  // it shares a row with a sibling that's missing or extra
  may_close_up: Bool,        // some row of its parent has an optional box that only one edition has
  causes: List<Cause?>,      // what may be given as the cause, if it's misplaced
}

// All that's known about one box. The screen has no place, and nor does a box with no partner.
pub data Judged {
  path: Text,
  place: Place? = none,
  details: List<Fault>,
  changes_flip: Bool = false,
  // For its padding, its arrow and each child's place, if that should mirror and shows a direction,
  // whether it's the right one.
  mirrored: List<Bool> = [],
}

pub fn Judged.is_right(self) -> Bool {
  if @place is some(place) and (not place.is_listed or place.passed.size > 0) { return false }

  @details.is_empty()
}

pub fn judge(original: Element, edition: Element) -> List<Judged> {
  var before = draw(original, 0, false), after = draw(edition, 0, false)
  survey(edit before, edit after)
  judge_box(before, after, original.id, none, false, false)
}

fn judge_box(
  original: Drawn,
  edition: Drawn,
  path: Str,
  place: Place?,
  is_in_group: Bool,
  is_in_flip: Bool,
) -> List<Judged> {
  is_kept = is_in_group or original.source.keeps_direction or edition.source.keeps_direction
  changes_flip = original.source.is_flipped != edition.source.is_flipped
  has_flip = is_in_flip or changes_flip
  cause: Cause = if is_kept {
    :not_kept
  } else if has_flip {
    :mirrored_twice
  } else {
    :not_mirrored
  }

  var judged: List<Judged> = [
    Judged {
      path,
      place,
      details: details(original, edition, is_kept, cause),
      changes_flip,
      mirrored: if is_kept { [] } else { mirrored_parts(original, edition) },
    },
  ]
  for child in edition.children {
    if is_lone(child, original) {
      judged.push(Judged { path: "{path}/{child.source.id}", details: [Fault { problem: :extra }] })
    }
  }

  for child in original.children {
    below = "{path}/{child.source.id}"
    if partner(child, edition) is some(other) {
      inner = place_of(child, original, edition, is_kept, cause)
      judged.append(judge_box(child, other, below, inner, is_kept, has_flip))
    } else if is_lone(child, edition) {
      judged.push(Judged { path: below, details: [Fault { problem: :missing }] })
    }
  }

  judged
}

fn mirrored_parts(original: Drawn, edition: Drawn) -> List<Bool> {
  swapped = Sides { left: original.sides().right, right: original.sides().left }

  // Whether each part is right from the right, and whether it is from the left.
  var parts: List<(Bool, Bool)> = [
    (edition.sides() == swapped, edition.sides() == original.sides()),
    (edition.arrow == turned(original.arrow), edition.arrow == original.arrow),
  ]
  for child in original.children {
    if partner(child, edition) is none { continue }
    place = place_of(child, original, edition, false, :not_mirrored)
    parts.push((place.is_listed, place.fits_other_way))
  }

  parts.filter(part => part.0 != part.1).map(part => part.0)
}

fn partner(child: Drawn, other_parent: Drawn) -> read Drawn? {
  other_parent.children.first_where(other => other.source.id == child.source.id)
}

// Whether the box is missing or extra.
fn is_lone(child: Drawn, other_parent: Drawn) -> Bool {
  partner(child, other_parent) is none and not child.source.is_optional
}

fn is_left_out(child: Drawn, other_parent: Drawn) -> Bool {
  partner(child, other_parent) is none and child.source.is_optional
}

fn details(original: Drawn, edition: Drawn, is_kept: Bool, cause: Cause) -> List<Fault> {
  var faults = List<Fault>()
  swapped = Sides { left: original.sides().right, right: original.sides().left }
  (sides, other_sides) = if is_kept {
    (original.sides(), swapped)
  } else {
    (swapped, original.sides())
  }

  if edition.sides() != sides {
    problem = findings.Problem.padding(edition.sides(), sides)
    faults.push(Fault { problem, cause: if edition.sides() == other_sides { cause } else { none } })
  }

  arrow = if is_kept { original.arrow } else { turned(original.arrow) }
  if edition.arrow != arrow {
    problem = findings.Problem.arrow(edition.arrow, arrow)
    faults.push(Fault { problem, cause: if edition.arrow == turned(arrow) { cause } else { none } })
  }

  is_backwards = if original.source.has_text or edition.source.has_text {
    edition.is_backwards
  } else {
    is_picture = original.children.all(child => is_left_out(child, edition))
      and edition.children.all(child => is_left_out(child, original))
      and turned(edition.arrow) == edition.arrow
    is_kept and is_picture and edition.is_backwards != original.is_backwards
  }

  if is_backwards { faults.push(Fault { problem: :backwards, cause: :not_kept }) }
  faults
}

fn place_of(child: Drawn, original: Drawn, edition: Drawn, is_kept: Bool, cause: Cause) -> Place {
  siblings = paired(original, edition)
  listed = allowed(child, original, edition, is_kept)
  listed_other_way = allowed(child, original, edition, not is_kept)
  moved = in_edition(child, edition)
  passed = siblings.filter_map(sibling => {
    other = in_edition(sibling, edition)
    have_stayed = is_near(start_of(moved, edition, is_kept), child.left - original.left)
      and is_near(start_of(other, edition, is_kept), sibling.left - original.left)
    if flows(child, original) and flows(sibling, original) {
      is_first = flows_before(child, sibling)
      (first, second) = if is_first { (copy moved, copy other) } else { (copy other, copy moved) }
      if not is_ahead(second, first, edition, is_kept) { return none }
      is_left_first = if is_first {
        rounded(child.left - original.left) <= rounded(sibling.left - original.left)
      } else {
        rounded(sibling.left - original.left) <= rounded(child.left - original.left)
      }

      if have_stayed and is_left_first and moved.level == other.level { return none }
      return (copy sibling.source.id, is_first)
    }

    if have_stayed { return none }
    if leads(child, sibling, original) and is_before(other, moved, edition, is_kept) {
      return (copy sibling.source.id, true)
    }

    if leads(sibling, child, original) and is_before(moved, other, edition, is_kept) {
      return (copy sibling.source.id, false)
    }

    none
  })

  // Padding that differs between the sides or the editions can explain a place too.
  is_wrong_way = is_at_one_of(listed_other_way, start_of(moved, edition, not is_kept))
  is_even = original.sides() == edition.sides() and edition.sides().left == edition.sides().right
  is_plain = is_even and listed_other_way is not none
  Place {
    direction: if is_kept { :left_to_right } else { :right_to_left },
    distance: extent(moved, edition, is_kept).0,
    listed: Set.of((listed else Set()).map(rounded)),
    is_listed: is_at_one_of(listed, start_of(moved, edition, is_kept)),
    is_known: listed is not none,
    fits_other_way: is_wrong_way,
    passed,
    is_beside_lone_box: has_lone_box_beside(child, original, edition)
      or has_lone_box_beside(moved, edition, original),
    may_close_up: original.has_optional_in_a_row,
    causes: if not is_plain { [cause, none] } else if is_wrong_way { [cause] } else { [none] },
  }
}

fn is_at_one_of(places: Set<Int>?, start: Int) -> Bool {
  places is some(known) and known.any(place => is_near(start, place))
}

fn start_of(child: Drawn, parent: Drawn, is_from_left: Bool) -> Int {
  if is_from_left { child.left - parent.left } else { parent.right - child.right }
}

fn paired(parent: Drawn, other_parent: Drawn) -> List<Drawn> {
  parent.children.filter(child => partner(child, other_parent) is not none)
}

// Returns none if that depends on which of a misplaced sibling's places the report gives.
fn allowed(child: Drawn, original: Drawn, edition: Drawn, is_from_left: Bool) -> Set<Int>? {
  if not has_one_place(child, original, edition) {
    return listed_for(child, original, edition, is_from_left)
  }

  is_resized = original.source.width != edition.source.width
    or paired(original, edition).any(box => growth(box, edition) != 0)
    or original.has_optional_in_a_row
    or original.children.any(box => flows(box, original) and partner(box, edition) is none)
    or (original.source.wrap_gap is not none
      and edition.children.any(box => partner(box, original) is none))
  if not is_resized { return Set.of([child.left - original.left]) }

  start = try one_place(child, original, edition, is_from_left)
  if is_centered(child) { Set.of(places_model.pixels_around(start, 1)) } else { Set.of([start]) }
}

fn listed_for(child: Drawn, original: Drawn, edition: Drawn, is_from_left: Bool) -> Set<Int> {
  (row, at) = row_of(child, paired(original, edition), original, edition)
  usual = places_in_row(row, at, original, edition, is_from_left, counts_optional: false)
  if not original.has_optional_in_a_row { return usual }

  places =
    usual.union(places_in_row(row, at, original, edition, is_from_left, counts_optional: true))
  if slots_of(row, original, edition, is_from_left, true).0.size == row.size { return usual }

  // Each limit is a place that touches a neighbor, with the side of it that's clear.
  var limits = List<(Int, Int)>()
  for side in [-1, 1] {
    neighbor = row.get(at + side) else continue
    (its_row, its_at) = row_of(neighbor, paired(original, edition), original, edition)
    start = start_of(in_edition(neighbor, edition), edition, is_from_left)
    if is_at_one_of(places_in_row(its_row, its_at, original, edition, is_from_left, false), start) {
      continue
    }

    if not is_at_one_of(
      places_in_row(its_row, its_at, original, edition, is_from_left, true),
      start,
    ) {
      continue
    }

    (first, second) = (row[min(at, at + side)], row[max(at, at + side)])
    boxes = [copy first]
      + lone_run(first, second, original, edition).filter(it => it.source.is_optional)
      + [copy second]
    overlap = List
        .filled_by(boxes.size - 1, index => max(-gap_of(boxes[index], boxes[index + 1]), 0))
        .max()
      else 0
    limits.push((start - side * (in_edition(first, edition).source.width - overlap), -side))
  }

  clear = places.filter(place => limits.all(((limit, side)) => (place - limit) * side > -pixel))
  if clear.is_empty() { Set.of(limits.last_items(1).map(limit => limit.0)) } else { clear }
}

fn places_in_row(
  row: [Drawn],
  at: Size,
  original: Drawn,
  edition: Drawn,
  is_from_left: Bool,
  counts_optional: Bool,
) -> Set<Int> {
  (slots, positions) = slots_of(row, original, edition, is_from_left, counts_optional)
  frame = Frame {
    leading: original.padding_left,
    trailing: original.padding_right,
    width: original.source.width,
    new_width: edition.source.width,
  }

  is_adjacent = positions.get(at - 1) == positions[at] - 1
  neighbor: Int? = if is_adjacent {
    start_of(in_edition(row[at - 1], edition), edition, is_from_left)
  } else {
    none
  }

  places_model.listed_places(
    places_model.spread_out(slots, positions, frame),
    positions[at],
    frame,
    neighbor,
  )
}

// Returns a row's slots, and the position among them of each box that both editions have.
fn slots_of(
  row: [Drawn],
  original: Drawn,
  edition: Drawn,
  is_from_left: Bool,
  counts_optional: Bool,
) -> (List<Slot>, List<Size>) {
  var slots = List<Slot>(), positions = List<Size>()
  for index in 0..=row.size {
    if counts_optional {
      (first, second) = (row.get(index - 1).map(it => copy it), row.get(index).map(it => copy it))
      slots.append(optional_slots(first, second, original, edition, is_from_left))
    }

    box = row.get(index) else break
    positions.push(slots.size)
    width = box.source.width
    slots.push(Slot {
      start: box.left - original.left,
      width,
      new_width: width + growth(box, edition),
    })
  }

  (slots, positions)
}

// An optional box shrinks by its room, or grows by that from the edge of its nearer neighbor.
fn optional_slots(
  first: Drawn?,
  second: Drawn?,
  original: Drawn,
  edition: Drawn,
  is_from_left: Bool,
) -> List<Slot> {
  lost = rooms_between(first, second, original, edition).map(((box, room)) => {
    Slot {
      start: box.left - original.left,
      width: box.source.width,
      new_width: box.source.width - room,
    }
  })

  (before, after) =
    (first.map(it => copy in_edition(it, edition)), second.map(it => copy in_edition(it, edition)))
  gained = if is_from_left {
    rooms_between(before, after, edition, original)
  } else {
    rooms_between(after, before, edition, original)
  }

  if gained.is_empty() { return lost }

  gaps = [before, after].map(
    side => side.map(box => gained.map(it => gap_of(box, it.0)).min() else 0) else Int.max_value()
  )
  slot = Slot { start: 0, width: 0, new_width: gained.sum(it => it.1) }
  if first is some(box) and gaps[0] < gaps[1] {
    return [Slot { ..slot, start: box.right - original.left }] + lost
  }

  lost + [Slot { ..slot, start: (second else panic("a row has a box")).left - original.left }]
}

// Each optional box between two neighbors, with its width plus its gap to its nearest sibling.
fn rooms_between(
  left: Drawn?,
  right: Drawn?,
  parent: Drawn,
  other_parent: Drawn,
) -> List<(Drawn, Int)> {
  run = lone_run(left, right, parent, other_parent)
  var rooms = List<(Drawn, Int)>()
  for at, box in run {
    if not box.source.is_optional { continue }
    var siblings = [
      run.get(at - 1).map(it => copy it) else left,
      run.get(at + 1).map(it => copy it) else right,
    ].filter_map(it => it)
    nearest = nearest_to(
      box,
      parent.children.filter(it => leads(it, box, parent) or leads(box, it, parent)),
    )
    if nearest is some(sibling)
        and [box, left else box, right else box].all(
          it => it == sibling or not is_beside(it, sibling) or gap_of(it, sibling) >= 0
        ) {
      siblings.push(sibling)
    }

    rooms.push((box, box.source.width + (siblings.map(it => gap_of(it, box)).min() else 0)))
  }

  rooms
}

// The boxes between two neighbors that only this edition has, from the left.
fn lone_run(left: Drawn?, right: Drawn?, parent: Drawn, other_parent: Drawn) -> List<Drawn> {
  lone = parent.children.filter(box => partner(box, other_parent) is none)
  var run = List<Drawn>(), last = shorter_of(left, right)
  is_rightward = left?.source.id == last.source.id
  loop {
    last = nearest_to(last, lone.filter(it => if is_rightward {
      leads(last, it, parent)
    } else {
      leads(it, last, parent)
    })) else break

    if left is some(box) and not is_left_of(box, last, parent) { break }
    if right is some(box) and not is_left_of(last, box, parent) { break }
    run.insert(if is_rightward { run.size } else { 0 }, last)
  }

  run
}

fn shorter_of(left: Drawn?, right: Drawn?) -> Drawn {
  [right, left].filter_map(it => it).min_by(box => box.source.height) else panic("a row has a box")
}

fn nearest_to(box: Drawn, others: [Drawn]) -> Drawn? {
  copy try others.min_by(other => (gap_of(box, other), other.source.id[..]))
}

fn gap_of(a: Drawn, b: Drawn) -> Int { max(a.left - b.right, b.left - a.right) }

// Whether the parent has an optional box of its own in a row with one that both editions have.
fn has_optional_in_a_row(parent: Drawn, other: Drawn) -> Bool {
  parent.children.any(
    box => is_left_out(box, other) and parent.children.any(it => {
      (leads(box, it, parent) or leads(it, box, parent)) and partner(it, other) is not none
    })
  )
}

fn flows(child: Drawn, original: Drawn) -> Bool {
  original.source.wrap_gap is not none and child.source.anchor is none
}

fn is_centered(child: Drawn) -> Bool {
  child.source.anchor is some(anchor) and (anchor.edge == :center or anchor.at == :center)
}

fn has_one_place(child: Drawn, original: Drawn, edition: Drawn) -> Bool {
  anchor = child.source.anchor else return flows(child, original)
  anchor.to.all(id => edition.children.any(box => box.source.id == id))
}

fn one_place(child: Drawn, original: Drawn, edition: Drawn, is_from_left: Bool) -> Int? {
  if child.source.anchor is some(anchor) {
    return anchored_place(child, anchor, original, edition, is_from_left)
  }

  gap = original.source.wrap_gap else panic("a box with no anchor has one place only in a wrap")
  level = in_edition(child, edition).level
  line = flowing(original, edition).filter(box => in_edition(box, edition).level == level)
  var guests = edition.children.filter(box => is_left_out(box, original) and box.level == level)
  guests.sort_by(
    it => (start_of(it, edition, is_from_left), it.source.width > 0, it.source.y, it.source.id[..])
  )
  var next = original.padding_left
  for box in line.sorted_by(box => line.count(other => flows_before(other, box))) {
    // Each optional box that starts where the next box should comes before that one.
    while guests.find_where(it => is_near(start_of(it, edition, is_from_left), next)) is some(at) {
      next += guests.remove(at).source.width + gap
    }

    if box.source.id == child.source.id { break }
    next += in_edition(box, edition).source.width + gap
  }

  next
}

fn anchored_place(
  child: Drawn,
  anchor: Anchor,
  original: Drawn,
  edition: Drawn,
  is_from_left: Bool,
) -> Int? {
  var was = List<Int>(), now = List<Int>()  // each edge of the target
  for box in original.children.filter(box => anchor.to.has(box.source.id)) {
    start = try taken_start(box, original, edition, is_from_left)
    was.extend([box.left - original.left, box.right - original.left])
    now.extend([start, start + in_edition(box, edition).source.width])
  }

  if anchor.to.is_empty() {
    was = [original.padding_left, original.source.width - original.padding_right]
    now = [original.padding_left, edition.source.width - original.padding_right]
  } else {
    (was, now) = ([try was.min(), try was.max()], [try now.min(), try now.max()])
  }

  along = point(anchor.edge, child.left - original.left, child.right - original.left)
    - point(anchor.at, was[0], was[1])
  point(anchor.at, now[0], now[1])
    + along
    - point(anchor.edge, 0, in_edition(child, edition).source.width)
}

fn point(which: Point, start: Int, end: Int) -> Int {
  if which == :start { start } else if which == :end { end } else { (start + end) / 2 }
}

fn taken_start(box: Drawn, original: Drawn, edition: Drawn, is_from_left: Bool) -> Int? {
  start = start_of(in_edition(box, edition), edition, is_from_left)
  if is_at_one_of(try allowed(box, original, edition, is_from_left), start) { return start }
  if is_centered(box) or not has_one_place(box, original, edition) { return none }
  one_place(box, original, edition, is_from_left)
}

fn flowing(original: Drawn, edition: Drawn) -> List<Drawn> {
  paired(original, edition).filter(box => flows(box, original))
}

fn survey(edit original: Drawn, edit edition: Drawn) {
  original.has_optional_in_a_row = original.source.wrap_gap is none
    and (has_optional_in_a_row(original, edition) or has_optional_in_a_row(edition, original))
  before = original.children.filter(box => flows(box, original))
  after = edition.children.filter(box => {
    if partner(box, original) is some(same) {
      flows(same, original)
    } else {
      original.source.wrap_gap is not none
    }
  })

  for edit child in edition.children { child.level = level_of(child, after) }
  for edit child in original.children {
    edit other = edition.children.first_where(box => box.source.id == child.source.id) else continue
    child.level = level_of(child, before)
    survey(edit child, edit other)
  }
}

fn level_of(child: Drawn, boxes: [Drawn]) -> Int {
  var line: List<Drawn> = [child]
  loop {
    wider = boxes.filter(box => line.any(other => is_beside(box, other)))
    if wider.size <= line.size { break }
    line = wider
  }

  line.map(box => box.source.y + box.source.height / 2).min() else panic("a line has a box")
}

fn flows_before(a: Drawn, b: Drawn) -> Bool {
  (a.level, a.left, a.source.width > 0, a.source.y, a.source.id[..])
    < (b.level, b.left, b.source.width > 0, b.source.y, b.source.id[..])
}

// Whether the edition has `a` on a higher line than `b`, or before it on the same one.
fn is_ahead(a: Drawn, b: Drawn, edition: Drawn, is_from_left: Bool) -> Bool {
  (first, second) = (extent(a, edition, is_from_left), extent(b, edition, is_from_left))
  a.level < b.level or (a.level == b.level and first.0 < second.0 and first.1 < second.1)
}

fn has_lone_box_beside(child: Drawn, parent: Drawn, other_parent: Drawn) -> Bool {
  parent.children.any(sibling => is_lone(sibling, other_parent) and is_beside(child, sibling))
}

fn in_edition(child: Drawn, edition: Drawn) -> read Drawn {
  partner(child, edition) else panic("it's only called for boxes that both editions have")
}

// Returns the distances to a box's near edge and to its far one.
fn extent(child: Drawn, parent: Drawn, is_from_left: Bool) -> (Int, Int) {
  if is_from_left {
    return (rounded(child.left - parent.left), rounded(child.right - parent.left))
  }

  (rounded(parent.right - child.right), rounded(parent.right - child.left))
}

fn is_before(a: Drawn, b: Drawn, parent: Drawn, is_from_left: Bool) -> Bool {
  (first, second) = (extent(a, parent, is_from_left), extent(b, parent, is_from_left))
  is_beside(a, b) and first.0 < second.0 and first.1 < second.1
}

// The order of the original, where a box that's thinner than a pixel may touch its neighbor.
fn leads(a: Drawn, b: Drawn, parent: Drawn) -> Bool { is_beside(a, b) and is_left_of(a, b, parent) }

fn is_left_of(a: Drawn, b: Drawn, parent: Drawn) -> Bool {
  (first, second) = (extent(a, parent, true), extent(b, parent, true))
  (first.0 < second.0 and first.1 < second.1)
    or (first.1 <= second.0 and a.left + a.right < b.left + b.right)
}

fn is_beside(a: Drawn, b: Drawn) -> Bool {
  (short, long) = if a.source.height <= b.source.height {
    (a.source, b.source)
  } else {
    (b.source, a.source)
  }

  if long.height == 0 { return long.y == short.y }
  long.y < short.y + short.height / 2 < long.y + long.height
}

fn row_of(child: Drawn, siblings: [Drawn], original: Drawn, edition: Drawn) -> (List<Drawn>, Size) {
  var row: List<Drawn> = [child], at = 0
  loop {
    before = siblings.filter(sibling => leads(sibling, row[0], original))
    nearest = before.max_by(box => {
      (box.right, box.source.width == 0, growth(box, edition), box.source.id[..])
    }) else break

    row.insert(0, nearest)
    at += 1
  }

  loop {
    after = siblings.filter(sibling => leads(row[row.size - 1], sibling, original))
    nearest = after.max_by(box => {
      (-box.left, box.source.width == 0, box.right, growth(box, edition), box.source.id[..])
    }) else break

    row.push(nearest)
  }

  (row, at)
}

fn growth(child: Drawn, edition: Drawn) -> Int {
  in_edition(child, edition).source.width - child.source.width
}
