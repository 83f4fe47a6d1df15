// Works out where a box may sit once translation has changed the widths in its row. An export
// doesn't say what a box is attached to, so this returns each place that the original's spacing
// supports. All distances are from the parent's leading edge, so direction plays no part here.
import ./listed_places
import ./pixels { is_at, noise, one_pixel, snapped, whole }
import ./rounding_rules { nearest_pixel }

// A box's extent in the original, and how much wider it is in the edition. That can be negative.
pub data Span { start: Int, end: Int, growth: Int }

// The part of the parent that's inside its padding in the original, and how far each end of that
// has moved in the edition.
pub data Interior { start: Int, end: Int, start_shift: Int, end_shift: Int }

// A gap up to this wide may be no more than the usual spacing between neighbors. A row with no
// wider gap is too full to show where its spare room goes.
const ordinary_gap = 24 * one_pixel + noise

spec fn is_unchanged(row: [Span], interior: Interior) -> Bool {
  interior.start_shift == 0 and interior.end_shift == 0 and every span in row { span.growth == 0 }
}

spec fn fully_pushed_place(row: [Span], at: Int, interior: Interior) -> Int {
  listed_places.start_after_run(row, 0, at, interior)
}

// Returns the places where `row[at]` may start. `neighbor` is the distance at which the edition has
// the box before it.
pub fn allowed_starts(row: [Span], at: Size, interior: Interior, neighbor: Int?) -> List<Int> {
  require at < row.size

  // A box is allowed each place in README.md's list, and no other.
  claim every place: Int {
    result.has(place) == listed_places.is_listed(place, row, at, interior, neighbor)
  }

  // A box is in its place if it has moved by just as much as the boxes before it have grown, and
  // so has its neighbor.
  claim if at == 0
      or neighbor is none
      or (neighbor is some(start)
        and rounding_rules.is_at(start, fully_pushed_place(row, at - 1, interior))) {
    result.has(fully_pushed_place(row, at, interior))
  }

  // Wherever its neighbor is, there's a place left for it.
  claim not result.is_empty()

  // If no width has changed, the original's distance is allowed, and no other is.
  claim if is_unchanged(row, interior) {
    result.has(row[at].start) and every start in result { start == row[at].start }
  }

  var starts = pushed_starts(row, at, interior)
  if pushed_place_of_neighbor(row, at, interior, neighbor) is some(pushed) {
    // This is the first pixel at which the box is no further under it than in the original.
    before = row[at - 1]
    clear = whole(pushed)
      + (min(before.end, row[at].start) - before.start + before.growth).floor_div(one_pixel)

    prove every place: Int {
      listed_places.is_run_into(place, row, at, interior, neighbor)
        == (nearest_pixel(place) < clear)
    }

    // The run that moved the neighbor moves this box clear of it.
    prove every first in 0..at {
      if listed_places.least_move(row, first) <= 0 {
        listed_places.follows_a_run(
          listed_places.start_after_run(row, first, at, interior),
          row,
          at,
          interior,
        )
      }
    }

    prove every first in 0..at {
      if pushed == listed_places.start_after_run(row, first, at - 1, interior) {
        nearest_pixel(listed_places.start_after_run(row, first, at, interior)) >= clear
      }
    }

    prove listed_places.follows_a_run(pushed, row, at - 1, interior)
    prove any start in starts { nearest_pixel(start) >= clear }
    prove listed_places.follows_a_run(
      fully_pushed_place(row, at - 1, interior),
      row,
      at - 1,
      interior,
    )
    prove if neighbor is some(start)
        and rounding_rules.is_at(start, fully_pushed_place(row, at - 1, interior)) {
      pushed <= fully_pushed_place(row, at - 1, interior)
        and nearest_pixel(fully_pushed_place(row, at, interior)) >= clear
    }

    starts.retain(start => whole(start) >= clear)
  }

  prove every place: Int {
    starts.has(place)
      == (listed_places.follows_a_run(place, row, at, interior)
        and not listed_places.is_run_into(place, row, at, interior, neighbor))
  }

  starts.append(stretched_starts(row, at, interior))
  starts.append(centered_starts(row, at, interior))
  starts.append(centered_starts(row[at..at + 1], 0, interior))
  starts
}

// Returns the place where the box before this one has stayed or been pushed to. A neighbor that's
// out of place doesn't count, since that's its own mistake, and nor does one that's centered or
// attached to the trailing edge.
fn pushed_place_of_neighbor(row: [Span], at: Size, interior: Interior, neighbor: Int?) -> Int? {
  require at < row.size
  claim if result is some(place) {
    at > 0
      and neighbor is some(start)
      and listed_places.is_pushed_to(place, start, row, at - 1, interior)
  }

  claim every place: Int {
    if at > 0
        and neighbor is some(start)
        and listed_places.is_pushed_to(place, start, row, at - 1, interior) {
      result == place
    }
  }

  start = try neighbor
  if at == 0 { return none }
  pushed_starts(row, at - 1, interior).filter(place => is_at(start, place)).min()
}

// A box moves by the growth of some run of boxes just before it. The run may be empty, or may begin
// at a fixed column, but it can't begin at a box that the boxes before it have no room to clear.
// The places with the shortest runs come first.
fn pushed_starts(row: [Span], at: Size, interior: Interior) -> List<Int> {
  require at < row.size
  claim every place: Int {
    result.has(place) == listed_places.follows_a_run(place, row, at, interior)
  }

  claim result.has(fully_pushed_place(row, at, interior))
  claim if is_unchanged(row, interior) { result == [row[at].start] }

  var start = fully_pushed_start(row, at, interior), least_move = 0
  var starts: List<Int> = [start]
  for index, neighbor in row[..at] {
    invariant least_move == listed_places.least_move(row, index)
    invariant start == listed_places.start_after_run(row, index, at, interior)
    invariant every first in 0..=index {
      if listed_places.least_move(row, first) <= 0 {
        starts.has(listed_places.start_after_run(row, first, at, interior))
      }
    }

    invariant every place in starts { listed_places.follows_a_run(place, row, at, interior) }

    start -= neighbor.growth
    least_move += neighbor.growth
    if least_move <= max(row[index + 1].start - neighbor.end, 0) {
      least_move = min(least_move, 0)
      prove listed_places.least_move(row, index + 1) <= 0
      prove start == listed_places.start_after_run(row, index + 1, at, interior)
      if starts.last() != start { starts.push(start) }
    }
  }

  starts.reversed()
}

// The row's widest gap takes up the change in free space, so the boxes after it keep their distance
// from the trailing edge. If several gaps are that wide, they may share the change instead. In a
// row that's nearly full, any gap may be the one.
fn stretched_starts(row: [Span], at: Size, interior: Interior) -> List<Int> {
  require at < row.size
  claim every place: Int {
    result.has(place)
      == (listed_places.follows_trailing_edge(place, row, at, interior)
        or listed_places.shares_widest_gaps(place, row, at, interior))
  }

  claim if is_unchanged(row, interior) {
    every start in result { start == row[at].start }
  }

  gaps = gaps_of(row, interior)
  widest = gaps.max() else panic("a row has a gap at each end")
  wide = gaps.filter(gap => is_about(gap, widest))
  wide_before = gaps[..at + 1].filter(gap => is_about(gap, widest))
  prove wide == listed_places.wide_gaps(listed_places.gaps_in(row, interior), row.size + 1)
  prove wide_before == listed_places.wide_gaps(listed_places.gaps_in(row, interior), at + 1)
  prove wide_before.size <= wide.size
  if wide_before.is_empty() and widest > ordinary_gap { return [] }

  (pushed, change) = (fully_pushed_start(row, at, interior), free_space_change(row, interior))
  if change == 0 or wide_before.is_empty() or wide_before.size == wide.size {
    return [pushed + change]
  }

  shares = (wide.sum() + change).mul_div(wide_before.size, wide.size, :half_even)
    else panic("a part of a number fits where all of it does")
  prove shares
    == listed_places.nearest_quotient((wide.sum() + change) * wide_before.size, wide.size)
  snapped(pushed - wide_before.sum() + shares) + [pushed + change]
}

// A run of boxes that's centered in the original may stay centered. But if it has a large gap
// that's wider than its margin, it's spread out to both edges, and equal margins don't mean
// anything.
fn centered_starts(run: [Span], at: Size, interior: Interior) -> List<Int> {
  require at < run.size
  claim every place: Int {
    result.has(place) == listed_places.stays_centered(place, run, at, interior)
  }

  claim if is_unchanged(run, interior) {
    every start in result { start == run[at].start }
  }

  (before, after) = (run[0].start - interior.start, interior.end - run[run.size - 1].end)
  if not is_about(before, after) { return [] }
  if gaps_of(run, interior)[1..run.size].any(gap => gap > max(run[0].start, ordinary_gap)) {
    return []
  }

  (pushed, change) = (fully_pushed_start(run, at, interior), free_space_change(run, interior))
  if change == 0 { [pushed] } else { snapped(pushed - before + (before + after + change) / 2) }
}

fn fully_pushed_start(row: [Span], at: Size, interior: Interior) -> Int {
  require at < row.size

  row[at].start + interior.start_shift + row[..at].sum(span => span.growth)
}

fn free_space_change(row: [Span], interior: Interior) -> Int {
  interior.end_shift - interior.start_shift - row.sum(span => span.growth)
}

// Returns the gap before each box, and then the one after the last.
pub fn gaps_of(row: [Span], interior: Interior) -> List<Int> {
  claim result == listed_places.gaps_in(row, interior)

  var gaps = List<Int>(), end = interior.start
  for span in row {
    gaps.push(span.start - end)
    end = span.end
  }

  gaps + [interior.end - end]
}

// Gaps that are meant to be equal differ by a pixel when their total doesn't divide evenly.
pub fn is_about(gap: Int, other: Int) -> Bool { (gap - other).abs() <= one_pixel + noise }
