// The one place of an anchored or wrapped box, as terms for claims. It shares no code with
// anchors.stet. Distances are from the parent's leading edge.
import ./box_rules { distance }
import ./layout { Anchor, Pair, Point }
import ./rounding_rules { is_beside }
import ./wrap { Seat }

// The box's point is as far along from its target's as in the original. `targets` are the siblings
// that it names, and they're taken where the edition has them.
pub spec fn is_anchored_at(
  place: Int,
  child: Pair,
  anchor: Anchor,
  targets: [Int],
  parent: Pair,
  children: [Pair],
  is_kept: Bool,
) -> Bool {
  (was, now) = if targets.size == 0 {
    (left, right) = (parent.original.padding.left, parent.original.padding.right)
    (
      twice(anchor.at, left, parent.original.width - right),
      twice(anchor.at, left, parent.original.width + box_rules.growth_of(parent) - right),
    )
  } else {
    (start, end) = original_span(targets, children)
    (new_start, new_end) = edition_span(targets, parent, children, is_kept)
    (twice(anchor.at, start, end), twice(anchor.at, new_start, new_end))
  }

  along = twice(anchor.edge, child.original.x, child.original.x + child.original.width) - was
  exact = (now + along - twice(anchor.edge, 0, child.edition.width)).floor_div(2)
  if anchor.edge == :center or anchor.at == :center {
    is_beside(place, exact)
  } else {
    place == exact
  }
}

// Twice the distance to a point of something that has these ends.
pub spec fn twice(point: Point, start: Int, end: Int) -> Int {
  if point == :start { start + start } else if point == :end { end + end } else { start + end }
}

pub spec fn original_span(targets: [Int], children: [Pair]) -> (Int, Int) {
  starts = targets.map(at => if children.get(at) is some(box) { box.original.x } else { 0 })
  ends = targets.map(at => if children.get(at) is some(box) {
    box.original.x + box.original.width
  } else {
    0
  })

  (least(starts), greatest(ends))
}

pub spec fn edition_span(
  targets: [Int],
  parent: Pair,
  children: [Pair],
  is_kept: Bool,
) -> (Int, Int) {
  starts = targets.map(at => if children.get(at) is some(box) {
    distance(box.edition, parent.edition, is_kept)
  } else {
    0
  })

  ends = targets.map(at => if children.get(at) is some(box) {
    distance(box.edition, parent.edition, is_kept) + box.edition.width
  } else {
    0
  })

  (least(starts), greatest(ends))
}

pub spec fn least(distances: [Int]) -> Int {
  claim every other in distances { result <= other }
  claim distances.size == 0 or distances.has(result)

  last = distances.last() else return 0
  if distances.size == 1 { last } else { min(least(distances[..distances.size - 1]), last) }
}

pub spec fn greatest(distances: [Int]) -> Int {
  claim every other in distances { result >= other }
  claim distances.size == 0 or distances.has(result)

  last = distances.last() else return 0
  if distances.size == 1 { last } else { max(greatest(distances[..distances.size - 1]), last) }
}

// A line starts just inside the leading padding.
pub spec fn seated_place(seat: Seat, parent: Pair) -> Int {
  parent.original.padding.left + seat.offset
}
