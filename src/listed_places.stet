// README.md's list of the places where a box may sit, as terms for claims. It shares no code with
// placement.stet, which is proved to agree with it. Places aren't rounded.
import ./placement { Interior, Span }
import ./rounding_rules { is_at, is_beside, nearest_pixel, noise, pixel }

// README.md's 24 px. A gap up to this wide may be no more than the spacing between neighbors.
const ordinary_gap = 24 * pixel + noise

// Gaps that differ by at most a pixel count as equal.
const gap_tolerance = pixel + noise

// `neighbor` is the distance at which the edition has the box before it.
pub spec fn is_listed(
  place: Int,
  row: [Span],
  at: Int,
  interior: Interior,
  neighbor: Int?,
) -> Bool {
  0 <= at < row.size
    and ((follows_a_run(place, row, at, interior)
        and not is_run_into(place, row, at, interior, neighbor))
      or follows_trailing_edge(place, row, at, interior)
      or shares_widest_gaps(place, row, at, interior)
      or stays_centered(place, row, at, interior)
      or stays_centered(place, row[at..at + 1], 0, interior))
}

// It moves by the growth of the boxes from `first` on. If `first` is the box itself, it stays.
pub spec fn follows_a_run(place: Int, row: [Span], at: Int, interior: Interior) -> Bool {
  0 <= at < row.size and any first in 0..=at {
    least_move(row, first) <= 0 and place == start_after_run(row, first, at, interior)
  }
}

pub spec fn start_after_run(row: [Span], first: Int, at: Int, interior: Interior) -> Int {
  if not 0 <= first <= at < row.size { return 0 }
  row[at].start + interior.start_shift + growth_of(row[..at]) - growth_of(row[..first])
}

// The least that `row[at]` can move, if each box either keeps its gap or stays where there's room.
// It's negative if it can follow a shorter label, and positive if it can't stay.
pub spec fn least_move(row: [Span], at: Int) -> Int {
  if not 0 < at < row.size { return 0 }
  reach = least_move(row, at - 1) + row[at - 1].growth
  if 0 <= reach <= max(row[at].start - row[at - 1].end, 0) { 0 } else { reach }
}

// The neighbor has stayed or been pushed, and covers a pixel more of the box than in the original.
pub spec fn is_run_into(
  place: Int,
  row: [Span],
  at: Int,
  interior: Interior,
  neighbor: Int?,
) -> Bool {
  if not 0 < at < row.size { return false }
  start = neighbor else return false
  before = row[at - 1]
  reach = before.end - before.start + before.growth - max(before.end - row[at].start, 0)
  any pushed: Int {
    is_pushed_to(pushed, start, row, at - 1, interior)
      and (nearest_pixel(pushed) - nearest_pixel(place)) * pixel + reach >= pixel
  }
}

// It's the first place that a run gives the box, of those that a box at `start` is at.
pub spec fn is_pushed_to(place: Int, start: Int, row: [Span], at: Int, interior: Interior) -> Bool {
  opaque
  follows_a_run(place, row, at, interior) and is_at(start, place) and every other: Int {
    other >= place or not (follows_a_run(other, row, at, interior) and is_at(start, other))
  }
}

pub spec fn follows_trailing_edge(place: Int, row: [Span], at: Int, interior: Interior) -> Bool {
  if not 0 <= at < row.size { return false }
  gaps = gaps_in(row, interior)
  (wide_gaps(gaps, at + 1).size > 0 or every gap in gaps { gap <= ordinary_gap })
    and place == row[at].start + interior.end_shift - growth_of(row[at..])
}

// The widest gaps take equal parts of their new total, and the box is between two of them.
pub spec fn shares_widest_gaps(place: Int, row: [Span], at: Int, interior: Interior) -> Bool {
  if not 0 <= at < row.size or room_gained(row, interior) == 0 { return false }
  gaps = gaps_in(row, interior)
  (wide, before) = (wide_gaps(gaps, gaps.size), wide_gaps(gaps, at + 1))
  if not 0 < before.size < wide.size { return false }

  shares = nearest_quotient((wide.sum() + room_gained(row, interior)) * before.size, wide.size)
  is_beside(place, start_after_run(row, 0, at, interior) - before.sum() + shares)
}

pub spec fn stays_centered(place: Int, run: [Span], at: Int, interior: Interior) -> Bool {
  if not 0 <= at < run.size { return false }
  (before, after) = (run[0].start - interior.start, interior.end - run[run.size - 1].end)
  is_together = every index in 1..run.size {
    run[index].start - run[index - 1].end <= max(run[0].start, ordinary_gap)
  }

  if not is_together or not -gap_tolerance <= before - after <= gap_tolerance { return false }
  (pushed, gained) = (start_after_run(run, 0, at, interior), room_gained(run, interior))
  if gained == 0 { return place == pushed }
  is_beside(place, pushed - before + (before + after + gained) / 2)
}

// The gap before each box, and then the one after the last.
pub spec fn gaps_in(row: [Span], interior: Interior) -> [Int] {
  range_list(0, row.size + 1).map(index => {
    start = if row.get(index) is some(span) { span.start } else { interior.end }
    start - if row.get(index - 1) is some(span) { span.end } else { interior.start }
  })
}

// Those of the first `count` gaps that are within a pixel of the widest of all.
pub spec fn wide_gaps(gaps: [Int], count: Int) -> [Int] {
  if not 0 <= count <= gaps.size { return [] }
  gaps[..count].filter(gap => every other in gaps { other <= gap + gap_tolerance })
}

pub spec fn room_gained(row: [Span], interior: Interior) -> Int {
  interior.end_shift - interior.start_shift - growth_of(row)
}

pub spec fn growth_of(spans: [Span]) -> Int { spans.sum(span => span.growth) }

// A tie goes to the even number.
pub spec fn nearest_quotient(total: Int, parts: Int) -> Int {
  if parts <= 0 { return 0 }
  (low, rest) = (total.floor_div(parts), total.floor_mod(parts))
  if 2 * rest < parts or (2 * rest == parts and low.floor_mod(2) == 0) { low } else { low + 1 }
}
