// Works out where a box may sit if its row has an optional box that only one edition has. That
// counts as a change of width, so it goes into the row as a span that shrinks away or grows from
// nothing. All distances are from the parent's leading edge.
import ./direction { Direction }
import ./layout { Element, Pair }
import ./lone_boxes { LoneBoxes, OptionalBox }
import ./lone_runs { LoneRuns }
import ./pixels { is_at_any, one_pixel }
import ./placement { Interior, Span }
import ./rows { Rows }

pub type OptionalRows {
  parent: Pair,
  children: [Pair],
  in_original: LoneRuns,
  in_edition: LoneRuns,
}

// Returns none if no row has such a box. A wrap has its own rule for them.
pub fn OptionalRows.of(parent: Pair, children: [Pair], take lone: LoneBoxes) -> OptionalRows? {
  claim if lone.in_original.is_empty() and lone.in_edition.is_empty() { result is none }

  if parent.original.wrap_gap is not none or not lone.has_optional() { return none }

  var before = List<read Element>(), after = List<read Element>()
  for child in children {
    before.push(child.original)
    after.push(child.edition)
  }

  (in_original, in_edition) =
    (LoneRuns.of(before, lone.in_original), LoneRuns.of(after, lone.in_edition))
  if not in_original.has_optional_in_a_row and not in_edition.has_optional_in_a_row { return none }
  OptionalRows { parent, children, in_original, in_edition }
}

// A child's places if the optional boxes have moved nothing, and if they count as widths.
data Choices { usual: List<Int>, moved: List<Int> }

// Returns none if the child's row has no such box.
pub fn OptionalRows.places(
  self,
  child: Int,
  neighbors: Rows,
  direction: Direction,
  interior: Interior,
) -> List<Int>? {
  choices = try @choices(child, neighbors, direction, interior)
  var (earliest, latest): (Int?, Int?) = (none, none)
  if neighbors.previous[child] is some(previous)
      and @has_moved(previous, neighbors, direction, interior) {
    earliest = @start_of(previous, direction) + @least_step(previous, child)
  }

  if neighbors.next[child] is some(next) and @has_moved(next, neighbors, direction, interior) {
    latest = @start_of(next, direction) - @least_step(child, next)
  }

  keep_clear(choices.usual + choices.moved, earliest, latest)
}

// Drops the places that are a pixel or more outside the limits. If that leaves none, the box has to
// be at a limit.
fn keep_clear(places: [Int], earliest: Int?, latest: Int?) -> List<Int> {
  claim every place in places { result.has(place) or not is_clear(place, earliest, latest) }
  claim every place in result {
    (places.has(place) and is_clear(place, earliest, latest)) or (latest else earliest) == place
  }

  clear = places.filter(place => is_clear(place, earliest, latest))
  if clear.is_empty() and (latest else earliest) is some(limit) { [limit] } else { clear }
}

fn is_clear(place: Int, earliest: Int?, latest: Int?) -> Bool {
  not (earliest is some(low) and place <= low - one_pixel)
    and not (latest is some(high) and place >= high + one_pixel)
}

// Whether the child is at a place that only an optional box gives it.
fn OptionalRows.has_moved(
  self,
  child: Int,
  neighbors: Rows,
  direction: Direction,
  interior: Interior,
) -> Bool {
  choices = @choices(child, neighbors, direction, interior) else return false
  start = @start_of(child, direction)
  is_at_any(start, choices.moved) and not is_at_any(start, choices.usual)
}

// How far apart two neighbors have to start, if they're to overlap no more than the original's
// boxes do there.
fn OptionalRows.least_step(self, first: Int, second: Int) -> Int {
  box = @children[first].original
  var end = box.x + box.width, least_gap = 0
  for optional in @in_original.between(first, second) {
    least_gap = min(least_gap, optional.start - end)
    end = optional.end()
  }

  @children[first].edition.width + min(least_gap, @children[second].original.x - end)
}

// How much the optional boxes between two neighbors add to the gap between them.
pub fn OptionalRows.growth_between(self, first: Int, second: Int, direction: Direction) -> Int {
  @in_edition_between(first, second, direction).sum(box => box.footprint())
    - @in_original.between(first, second).sum(box => box.footprint())
}

fn OptionalRows.choices(
  self,
  child: Int,
  neighbors: Rows,
  direction: Direction,
  interior: Interior,
) -> Choices? {
  (members, at) = neighbors.members_around(child)
  row = @row_of(members, neighbors, direction)
  if row.spans.size == members.size { return none }

  neighbor = members.get(at - 1).map(previous => @start_of(previous, direction))
  is_next_to_it = at > 0 and row.members[at - 1] + 1 == row.members[at]
  Choices {
    usual: placement.allowed_starts(
      members.map(member => neighbors.spans[member]),
      at,
      interior,
      neighbor,
    ),
    moved: placement.allowed_starts(
      row.with_gaps_closed(interior),
      row.members[at],
      interior,
      if is_next_to_it { neighbor } else { none },
    ),
  }
}

// A row's spans, and the positions of those that both editions have, and of the original's
// optional ones.
data Row { spans: List<Span> = [], members: List<Size> = [], shrinking: List<Size> = [] }

fn OptionalRows.row_of(self, members: [Int], neighbors: Rows, direction: Direction) -> Row {
  var row = Row {}
  for slot in 0..=members.size {
    (first, second) = (members.get(slot - 1), members.get(slot))

    // The edition's boxes grow from the edge of the neighbor that they're nearer to.
    growing = @in_edition_between(first, second, direction)
    growth = growing.sum(box => box.footprint())
    is_at_first = not growing.is_empty() and @is_first_nearer(first, second, growing)
    if is_at_first { row.grow_from(row.spans[row.spans.size - 1].end, growth) }

    for optional in @in_original.between(first, second) {
      row.shrinking.push(row.spans.size)
      row.spans.push(Span {
        start: optional.start,
        end: optional.end(),
        growth: -optional.footprint(),
      })
    }

    member = second else break
    if not growing.is_empty() and not is_at_first {
      row.grow_from(neighbors.spans[member].start, growth)
    }

    row.members.push(row.spans.size)
    row.spans.push(neighbors.spans[member])
  }

  row
}

fn Row.grow_from(edit self, point: Int, growth: Int) {
  @spans.push(Span { start: point, end: point, growth })
}

// Returns the edition's optional boxes between two neighbors, from the left.
fn OptionalRows.in_edition_between(
  self,
  first: Int?,
  second: Int?,
  direction: Direction,
) -> List<OptionalBox> {
  if direction == :left_to_right {
    @in_edition.between(first, second)
  } else {
    @in_edition.between(second, first)
  }
}

fn OptionalRows.is_first_nearer(self, first: Int?, second: Int?, growing: [OptionalBox]) -> Bool {
  previous = first else return false
  next = second else return true
  gap_to(@children[previous].edition, growing) < gap_to(@children[next].edition, growing)
}

fn gap_to(neighbor: Element, boxes: [OptionalBox]) -> Int {
  gaps = boxes.map(box => max(box.start - neighbor.x - neighbor.width, neighbor.x - box.end()))
  gaps.min() else panic("there's an optional box")
}

// In a row that's spread out evenly, a box that's gone takes one of the wide gaps with it, so that
// gap gets no share of the room. The last wide gap is kept, since it shows where the room goes.
fn Row.with_gaps_closed(self, interior: Interior) -> List<Span> {
  var spans = copy @spans
  gaps = placement.gaps_of(spans, interior)
  widest = gaps.max() else panic("a row has a gap at each end")
  var wide_count = gaps.count(gap => placement.is_about(gap, widest))
  for at in @shrinking {
    // Its own gap is the one on the side of the boxes that stay.
    is_after_all = at > @members[@members.size - 1]
    own_gap = -spans[at].growth - (spans[at].end - spans[at].start)
    if wide_count == 1 or not placement.is_about(own_gap, widest) { continue }
    if not placement.is_about(gaps[if is_after_all { at } else { at + 1 }], widest) { continue }

    if is_after_all { spans[at].start -= gaps[at] } else { spans[at].end += gaps[at + 1] }
    wide_count -= 1
  }

  spans
}

fn OptionalRows.start_of(self, child: Int, direction: Direction) -> Int {
  direction.start_of(@children[child].edition, @parent.edition)
}
