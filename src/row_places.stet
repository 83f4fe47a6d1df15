// Gives a child the places that README.md lists. Its row may stay as if it had no optional lone
// boxes, or may move for those that it has. All distances are from the parent's leading edge.
import ./box_rules
import ./direction { Direction }
import ./layout { Pair }
import ./listed_places
import ./lone_boxes { LoneBoxes }
import ./optional_rows { OptionalRows }
import ./pixels { is_at_any, one_pixel }
import ./placement { Interior }
import ./rows { Row, Rows }

pub type RowPlaces {
  pub readonly parent: Pair,
  pub readonly children: [Pair],
  pub readonly rows: Rows,
  pub readonly optional: OptionalRows?,
}

pub fn RowPlaces.of(parent: Pair, children: [Pair], take lone: LoneBoxes) -> RowPlaces {
  RowPlaces {
    parent,
    children,
    rows: Rows.of(children),
    optional: OptionalRows.of(parent, children, lone),
  }
}

// Returns the places where the row's own child may start.
pub fn RowPlaces.allowed(self, row: Row, direction: Direction, interior: Interior) -> List<Int> {
  // Without an optional box in the row, they're the places in README.md's list, and no others.
  claim if @moved(row, direction, interior).is_empty() {
    every place: Int {
      result.has(place) == listed_places.is_listed(
        place,
        row.spans,
        row.at,
        interior,
        @start_before(row.child(), direction),
      )
    }
  }

  (usual, moved) = (@usual(row, direction, interior), @moved(row, direction, interior))
  if moved.is_empty() { return usual }

  (earliest, latest) = @limits(row.child(), direction, interior)
  keep_clear(usual + moved, earliest, latest)
}

// The earliest and latest starts at which the child isn't left under a neighbor that has moved.
fn RowPlaces.limits(self, child: Int, direction: Direction, interior: Interior) -> (Int?, Int?) {
  optional = @optional else return (none, none)
  var (earliest, latest): (Int?, Int?) = (none, none)
  if @rows.previous[child] is some(previous) and @has_moved(previous, direction, interior) {
    earliest = @start_of(previous, direction) + optional.least_step(previous, child)
  }

  if @rows.next[child] is some(next) and @has_moved(next, direction, interior) {
    latest = @start_of(next, direction) - optional.least_step(child, next)
  }

  (earliest, latest)
}

// The child's places if no optional box has moved anything.
fn RowPlaces.usual(self, row: Row, direction: Direction, interior: Interior) -> List<Int> {
  placement.allowed_starts(row.spans, row.at, interior, @start_before(row.child(), direction))
}

// Its places if the row's optional boxes count as changes of width. There are none without those.
pub fn RowPlaces.moved(self, row: Row, direction: Direction, interior: Interior) -> List<Int> {
  full = @optional?.fill(row, direction) else return []
  at = full.members[row.at]
  is_next_to_it = row.at > 0 and full.members[row.at - 1] + 1 == at
  neighbor = if is_next_to_it { @start_before(row.child(), direction) } else { none }
  placement.allowed_starts(full.with_gaps_closed(interior), at, interior, neighbor)
}

// Whether the child is at a place that only an optional box gives it.
fn RowPlaces.has_moved(self, child: Int, direction: Direction, interior: Interior) -> Bool {
  (row, start) = (@rows.around(child), @start_of(child, direction))
  is_at_any(start, @moved(row, direction, interior))
    and not is_at_any(start, @usual(row, direction, interior))
}

// Drops the places that are a pixel or more outside the limits. If that leaves none, the box has to
// be at a limit.
fn keep_clear(places: [Int], earliest: Int?, latest: Int?) -> List<Int> {
  claim every place in places { result.has(place) or not is_clear(place, earliest, latest) }
  claim every place in result {
    (places.has(place) and is_clear(place, earliest, latest)) or (latest else earliest) == place
  }

  clear = places.filter(place => is_clear(place, earliest, latest))
  if clear.is_empty() and (latest else earliest) is some(limit) { [limit] } else { clear }
}

fn is_clear(place: Int, earliest: Int?, latest: Int?) -> Bool {
  not (earliest is some(low) and place <= low - one_pixel)
    and not (latest is some(high) and place >= high + one_pixel)
}

// Where the edition has the box that's before this child in its row.
fn RowPlaces.start_before(self, child: Int, direction: Direction) -> Int? {
  claim result
    == box_rules.place_before(@parent, @children, @rows, child, direction == :left_to_right)

  @start_of(try @rows.previous[child], direction)
}

fn RowPlaces.start_of(self, child: Int, direction: Direction) -> Int {
  direction.start_of(@children[child].edition, @parent.edition)
}
