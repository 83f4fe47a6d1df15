// Finds where one edition's lone boxes are among their siblings, as runs between two neighbors.
import ./layout { Element, Pair }
import ./lone_boxes { OptionalBox }
import ./rows

// Another box in the same row, and the gap to it.
data Link { to: Int, gap: Int }

// For each box, the nearest lone one on each side, and its nearest sibling of any kind.
data Links { left: Link? = none, right: Link? = none, nearest: Link? = none }

pub type LoneRuns {
  boxes: List<read Element>,  // those that both editions have, and then the lone ones
  links: List<Links>,
  pub readonly has_optional_in_a_row: Bool,
}

pub fn LoneRuns.of(paired: [read Element], lone: [read Element]) -> LoneRuns {
  var boxes = List<read Element>()
  boxes.extend(paired)
  boxes.extend(lone)

  var links = List.filled(boxes.size, Links {}), has_optional_in_a_row = false
  rows.each_two_in_order(boxes.map(box => Pair { original: box, edition: box }), (left, right) => {
    (is_left_lone, is_right_lone) = (left >= paired.size, right >= paired.size)
    if not is_left_lone and not is_right_lone { return }
    if is_left_lone != is_right_lone and boxes[max(left, right)].is_optional {
      has_optional_in_a_row = true
    }

    gap = gap_between(boxes[left], boxes[right])
    (leftward, rightward) = (Link { to: left, gap }, Link { to: right, gap })
    if is_left_lone { keep_nearer(edit links[right].left, leftward, boxes) }
    if is_right_lone { keep_nearer(edit links[left].right, rightward, boxes) }
    keep_nearer(edit links[right].nearest, leftward, boxes)
    keep_nearer(edit links[left].nearest, rightward, boxes)
  })

  LoneRuns { boxes, links, has_optional_in_a_row }
}

// Ids settle a tie, so that the order of an export's children doesn't matter.
fn keep_nearer(edit kept: Link?, link: Link, boxes: [read Element]) {
  if kept is some(rival)
      and (rival.gap, boxes[rival.to].id[..]) < (link.gap, boxes[link.to].id[..]) {
    return
  }

  kept = link
}

fn gap_between(left: Element, right: Element) -> Int { right.x - left.x - left.width }

fn overlap(a: Element, b: Element) -> Bool {
  a.id != b.id and rows.share_a_row(a, b) and max(gap_between(a, b), gap_between(b, a)) < 0
}

// Returns the optional boxes between two neighbors that both editions have, from the left. At an
// end of the row, there's only one neighbor.
pub fn LoneRuns.between(self, left: Int?, right: Int?) -> List<OptionalBox> {
  // A tall neighbor can be beside other lines too, so the shorter one says which line this is.
  is_left_shorter = left is some(a) and right is some(b) and @boxes[a].height < @boxes[b].height
  from = (if is_left_shorter { left } else { right else left }) else panic("a row has a box")
  run = @run_between(left, right, from)

  var found = List<OptionalBox>()
  for position, at in run {
    box = @boxes[at]
    if not box.is_optional { continue }

    // A sibling that's been left under it or under a neighbor doesn't count as its nearest.
    nearest = @links[at].nearest else panic("it has a neighbor")
    is_buried =
      [at, left else at, right else at].any(other => overlap(@boxes[nearest.to], @boxes[other]))
    gaps: [Int?; 3] = [
      (run.get(position - 1) else left).map(other => gap_between(@boxes[other], box)),
      (run.get(position + 1) else right).map(other => gap_between(box, @boxes[other])),
      if is_buried { none } else { nearest.gap },
    ]
    gap = gaps.filter_map(gap => gap).min() else panic("it has a neighbor")
    found.push(OptionalBox { start: box.x, width: box.width, gap })
  }

  found
}

// Goes from one of the neighbors toward the other, from lone box to nearest lone box.
fn LoneRuns.run_between(self, left: Int?, right: Int?, from: Int) -> List<Int> {
  is_from_left = left == from
  var run = List<Int>(), at = from
  while (if is_from_left { @links[at].right } else { @links[at].left }) is some(link) {
    at = link.to
    if left is some(first) and not rows.precedes(@boxes[first], @boxes[at]) { break }
    if right is some(last) and not rows.precedes(@boxes[at], @boxes[last]) { break }
    run.push(at)
  }

  if not is_from_left { run.reverse() }
  run
}
