// Finds the rows that a parent's children form in the original.
import ./layout { Element, Pair }
import ./pixels { whole }
import ./placement { Span }

// Two boxes share a row if the shorter one's middle is between the other's top and bottom. Two
// lines with no height do if they're level.
pub fn share_a_row(a: Element, b: Element) -> Bool {
  twice_apart = ((2 * a.y + a.height) - (2 * b.y + b.height)).abs()
  twice_apart == 0 or twice_apart < max(a.height, b.height)
}

// A box's top and bottom, doubled so that its middle is a whole number.
pub data Band { top: Int, bottom: Int }

pub fn Band.of(box: Element) -> Band { Band { top: 2 * box.y, bottom: 2 * (box.y + box.height) } }

fn Band.middle(self) -> Int { (@top + @bottom) / 2 }

// Boxes that share a row, directly or through others, are one line. Returns each box's line,
// counted from the top. A line's middles are all above the next one's, so it ends where no box
// reaches past a middle on the other side.
pub fn line_numbers(bands: [Band]) -> List<Int> {
  claim result.size == bands.size

  from_top = List.filled_by(bands.size, index => index).sorted_by(index => bands[index].middle())
  var tops = from_top.map(index => bands[index].top)  // each as high as any that's after it
  for at in reverse 1..tops.size { tops[at - 1] = min(tops[at - 1], tops[at]) }

  var lines = List.filled(bands.size, 0), bottom = Int.min_value()
  for at in 1..from_top.size {
    (upper, lower) = (bands[from_top[at - 1]], bands[from_top[at]])
    bottom = max(bottom, upper.bottom)
    is_apart =
      upper.middle() < lower.middle() and bottom <= lower.middle() and upper.middle() <= tops[at]
    lines[from_top[at]] = lines[from_top[at - 1]] + if is_apart { 1 } else { 0 }
  }

  lines
}

// The heights at which some boxes are, sorted so that each box of a long list can be looked up.
pub type Levels {
  middles: List<Int>,
  bands: List<Band>,  // from the top down, each reaching as low as any before it
}

pub fn Levels.of(boxes: [read Element]) -> Levels {
  var bands = boxes.map(box => Band.of(box)).sorted_by(band => band.top)
  middles = bands.map(band => band.middle()).sorted()
  for index in 1..bands.size {
    bands[index].bottom = max(bands[index].bottom, bands[index - 1].bottom)
  }

  Levels { middles, bands }
}

// Whether any of the boxes shares a row with this one, as `share_a_row` has it.
pub fn Levels.has_row_of(self, box: Element) -> Bool {
  own = Band.of(box)
  middle = own.middle()
  above = @bands.partition_point(band => band.top < middle)
  if above > 0 and middle < @bands[above - 1].bottom { return true }

  first = @middles.partition_point(other => other <= own.top and other < middle)
  @middles.get(first) is some(other) and (other < own.bottom or other == middle)
}

// A box's start and end in whole pixels, from its parent's leading edge.
pub data Extent { start: Int, end: Int }

pub fn Extent.of(start: Int, width: Int) -> Extent {
  Extent { start: whole(start), end: whole(start + width) }
}

// Neighbors can overlap a little. But a box that covers another, as a background does, is neither
// before it nor after it.
pub fn Extent.is_before(self, other: Extent) -> Bool { @start < other.start and @end < other.end }

// A box that's too thin to fill a pixel has both ends at the edge of a neighbor that it touches, so
// it isn't covered by that neighbor, and their middles say which of them is first.
pub fn precedes(a: Element, b: Element) -> Bool {
  (first, second) = (Extent.of(a.x, a.width), Extent.of(b.x, b.width))
  first.is_before(second) or (first.end <= second.start and 2 * a.x + a.width < 2 * b.x + b.width)
}

pub spec fn is_left_of(a: Element, b: Element) -> Bool { 2 * a.x + a.width < 2 * b.x + b.width }

// Calls `visit` with the indexes of every two children that share a row, the earlier one first.
// Working from the top down keeps this quick for a long list.
pub fn each_two_in_order(children: [Pair], visit: fn(Int, Int)) {
  var from_top = List.filled_by(children.size, index => index)
  from_top.sort_by_int(index => children[index].original.y)

  for position, upper in from_top {
    box = children[upper].original
    for lower in from_top[position + 1..] {
      other = children[lower].original
      if other.y > box.y + box.height { break }
      if not share_a_row(box, other) { continue }
      if precedes(box, other) { visit(upper, lower) }
      if precedes(other, box) { visit(lower, upper) }
    }
  }
}

// Each child has a row of its own, made by going from neighbor to neighbor, since a tall box such
// as an avatar can be beside several lines.
pub type Rows {
  pub readonly spans: List<Span>,
  pub readonly previous: List<Int?>,
  pub readonly next: List<Int?>,
}

pub fn Rows.of(children: [Pair]) -> Rows {
  claim result.spans.size == children.size
  claim every index, child in children {
    span = result.spans[index]
    span.start == child.original.x and span.growth == child.growth()
  }

  claim every index, neighbor in result.previous { neighbor != index }
  claim result.previous.size == children.size
  claim every index, neighbor in result.previous {
    if neighbor is some(at) {
      0 <= at < children.size and is_left_of(children[at].original, children[index].original)
    }
  }

  spans = children.map(child => Span {
    start: child.original.x,
    end: child.original.x + child.original.width,
    growth: child.growth(),
  })

  var previous = List<Int?>(), next = List<Int?>()
  previous.grow_to(children.size, none)
  next.grow_to(children.size, none)
  each_two_in_order(children, (first, second) => {
    if ends_last(first, previous[second], spans, children) { previous[second] = first }
    if starts_first(second, next[first], spans, children) { next[first] = second }
  })

  Rows { spans, previous, next }
}

// A box with no width comes between the two that it touches. Of two lines that are as near to a
// tall box, the one that's longer in the translation is the one that moves it. Ids settle what's
// left, so that the order of an export's children doesn't matter.
inline fn ends_last(child: Int, rival: Int?, spans: [Span], children: [Pair]) -> Bool {
  other = rival else return true
  (a, b) = (spans[child], spans[other])
  if a.end != b.end { return a.end > b.end }
  if is_empty(a) != is_empty(b) { return is_empty(a) }
  (a.growth, children[child].original.id[..]) > (b.growth, children[other].original.id[..])
}

inline fn starts_first(child: Int, rival: Int?, spans: [Span], children: [Pair]) -> Bool {
  other = rival else return true
  (a, b) = (spans[child], spans[other])
  if a.start != b.start { return a.start < b.start }
  if is_empty(a) != is_empty(b) { return is_empty(a) }
  ends_last(child, other, spans, children)
}

fn is_empty(span: Span) -> Bool { span.start == span.end }

// One child's row, from the leading edge on.
pub data Row {
  members: List<Int>,  // their indexes among the children
  spans: List<Span>,
  at: Size,  // that child's position in both lists
}

pub fn Row.child(self) -> Int { @members[@at] }

pub fn Rows.around(self, child: Int) -> Row {
  claim result.members.get(result.at) == child
  claim result.spans.get(result.at) is some(span) and @spans.get(child) == span
  claim every span in result.spans { @spans.has(span) }

  before = follow(@previous, child).reversed()
  at = before.size
  members = before + [child] + follow(@next, child)
  Row { spans: members.map(member => @spans[member]), members, at }
}

fn follow(links: [Int?], child: Int) -> List<Int> {
  var reached = List<Int>(), at = child
  while links[at] is some(neighbor) {
    reached.push(neighbor)
    at = neighbor
  }

  reached
}
