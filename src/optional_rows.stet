// Puts a row's optional lone boxes into it. Each counts as a change of width, so it goes in as a
// span that shrinks away or grows from nothing. All distances are from the parent's leading edge.
import ./direction { Direction }
import ./layout { Element, Pair }
import ./lone_boxes { LoneBoxes, OptionalBox }
import ./lone_runs { LoneRuns }
import ./placement { Interior, Span }
import ./rows { Row }

pub type OptionalRows { children: [Pair], in_original: LoneRuns, in_edition: LoneRuns }

// Returns none if no row has such a box. A wrap has its own rule for them. This takes `lone`, since
// a Family couldn't hold both that and a result that borrowed it.
pub fn OptionalRows.of(parent: Pair, children: [Pair], take lone: LoneBoxes) -> OptionalRows? {
  claim if lone.in_original.is_empty() and lone.in_edition.is_empty() { result is none }

  if parent.original.wrap_gap is not none or not lone.has_optional() { return none }

  var before = List<read Element>(), after = List<read Element>()
  for child in children {
    before.push(child.original)
    after.push(child.edition)
  }

  (in_original, in_edition) =
    (LoneRuns.of(before, lone.in_original), LoneRuns.of(after, lone.in_edition))
  if not in_original.has_optional_in_a_row and not in_edition.has_optional_in_a_row { return none }
  OptionalRows { children, in_original, in_edition }
}

// How far apart two neighbors have to start, if they're to overlap no more than the original's
// boxes do there.
pub fn OptionalRows.least_step(self, first: Int, second: Int) -> Int {
  box = @children[first].original
  var end = box.x + box.width, least_gap = 0
  for optional in @in_original.between(first, second) {
    least_gap = min(least_gap, optional.start - end)
    end = optional.end()
  }

  @children[first].edition.width + min(least_gap, @children[second].original.x - end)
}

// How much the optional boxes between two neighbors add to the gap between them.
pub fn OptionalRows.growth_between(self, first: Int, second: Int, direction: Direction) -> Int {
  @in_edition_between(first, second, direction).sum(box => box.footprint())
    - @in_original.between(first, second).sum(box => box.footprint())
}

// A row's spans, and the positions of those that both editions have, and of the original's
// optional ones.
pub data FullRow { spans: List<Span> = [], members: List<Size> = [], shrinking: List<Size> = [] }

// Returns none if the row has no optional box.
pub fn OptionalRows.fill(self, row: Row, direction: Direction) -> FullRow? {
  var full = FullRow {}
  for slot in 0..=row.members.size {
    (first, second) = (row.members.get(slot - 1), row.members.get(slot))

    // The edition's boxes grow from the edge of the neighbor that they're nearer to.
    growing = @in_edition_between(first, second, direction)
    growth = growing.sum(box => box.footprint())
    is_at_first = not growing.is_empty() and @is_first_nearer(first, second, growing)
    if is_at_first { full.grow_from(full.spans[full.spans.size - 1].end, growth) }

    for optional in @in_original.between(first, second) {
      full.shrinking.push(full.spans.size)
      full.spans.push(Span {
        start: optional.start,
        end: optional.end(),
        growth: -optional.footprint(),
      })
    }

    span = row.spans.get(slot) else break
    if not growing.is_empty() and not is_at_first { full.grow_from(span.start, growth) }

    full.members.push(full.spans.size)
    full.spans.push(span)
  }

  if full.spans.size == row.spans.size { none } else { full }
}

fn FullRow.grow_from(edit self, point: Int, growth: Int) {
  @spans.push(Span { start: point, end: point, growth })
}

// Returns the edition's optional boxes between two neighbors, from the left.
fn OptionalRows.in_edition_between(
  self,
  first: Int?,
  second: Int?,
  direction: Direction,
) -> List<OptionalBox> {
  if direction == :left_to_right {
    @in_edition.between(first, second)
  } else {
    @in_edition.between(second, first)
  }
}

fn OptionalRows.is_first_nearer(self, first: Int?, second: Int?, growing: [OptionalBox]) -> Bool {
  previous = first else return false
  next = second else return true
  gap_to(@children[previous].edition, growing) < gap_to(@children[next].edition, growing)
}

fn gap_to(neighbor: Element, boxes: [OptionalBox]) -> Int {
  gaps = boxes.map(box => max(box.start - neighbor.x - neighbor.width, neighbor.x - box.end()))
  gaps.min() else panic("there's an optional box")
}

// In a row that's spread out evenly, a box that's gone takes one of the wide gaps with it, so that
// gap gets no share of the room. The last wide gap is kept, since it shows where the room goes.
pub fn FullRow.with_gaps_closed(self, interior: Interior) -> List<Span> {
  var spans = copy @spans
  gaps = placement.gaps_of(spans, interior)
  widest = gaps.max() else panic("a row has a gap at each end")
  var wide_count = gaps.count(gap => placement.is_about(gap, widest))
  for at in @shrinking {
    // Its own gap is the one on the side of the boxes that stay.
    is_after_all = at > @members[@members.size - 1]
    own_gap = -spans[at].growth - (spans[at].end - spans[at].start)
    if wide_count == 1 or not placement.is_about(own_gap, widest) { continue }
    if not placement.is_about(gaps[if is_after_all { at } else { at + 1 }], widest) { continue }

    if is_after_all { spans[at].start -= gaps[at] } else { spans[at].end += gaps[at + 1] }
    wide_count -= 1
  }

  spans
}
