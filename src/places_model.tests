// A plain model of README.md's list of places. It lays a row out again in each way that's listed,
// and shares no code with the checker. Distances are in millionths, and are whole tenths of a
// pixel.

pub const pixel = 1_000_000

pub data Slot { start: Int, width: Int, new_width: Int }

// A parent's padding, and its width in each edition.
pub data Frame { leading: Int, trailing: Int, width: Int, new_width: Int }

pub fn rounded(distance: Int) -> Int { (distance + pixel / 2).floor_div(pixel) }

pub fn is_near(distance: Int, place: Int) -> Bool {
  (distance - place).abs() < pixel / 4 or rounded(distance) == rounded(place)
}

// Returns the distances at which `row[at]` may sit if the box before it is at
// `neighbor`.
pub fn listed_places(row: [Slot], at: Size, frame: Frame, neighbor: Int?) -> Set<Int> {
  gaps = gaps_of(row, frame)
  var places = Set.of(starts_from_leading_edge(row, at, gaps))
  if neighbor is some(start)
      and at > 0
      and starts_from_leading_edge(row, at - 1, gaps).filter(it => is_near(start, it)).min()
        is some(pushed) {
    end = rounded(pushed) * pixel + row[at - 1].new_width
    places.retain(place => rounded(place) * pixel - end > min(gaps[at], 0) - pixel)
  }

  widest = gaps.max() else panic("a row has gaps")
  is_wide = gaps.map(gap => gap >= widest - pixel)
  if is_wide[..at + 1].has(true) or widest <= 24 * pixel {
    places.add(frame.new_width - frame.trailing - length_of(row, gaps, at, row.size))
  }

  places.extend(shared_places(row, at, frame, is_wide))
  places.extend(centered_places(row, at, frame))
  places.extend(centered_places([row[at]], 0, frame))
  places
}

// Gives each optional box that has gone its own gap, if that's one of several widest ones. `kept`
// has the positions of the boxes that both editions have.
pub fn spread_out(row: [Slot], kept: [Size], frame: Frame) -> List<Slot> {
  var slots = copy row
  for at, slot in row {
    gaps = gaps_of(slots, frame)
    widest = gaps_of(row, frame).max() else panic("a row has gaps")
    is_last = kept.all(position => position < at)
    gap = gaps[if is_last { at } else { at + 1 }]
    has_gone = not kept.has(at) and slot.new_width <= 0 and slot.width > slot.new_width
    if has_gone
        and min(gap, -slot.new_width) >= widest - pixel
        and gaps.count(it => it >= widest - pixel) > 1 {
      slots[at] = Slot {
        start: slot.start - if is_last { gap } else { 0 },
        width: slot.width + gap,
        new_width: slot.new_width + gap,
      }
    }
  }

  slots
}

// The gap before each box, and then the one after the last.
fn gaps_of(row: [Slot], frame: Frame) -> List<Int> {
  starts = row.map(slot => slot.start) + [frame.width - frame.trailing]
  ends = [frame.leading] + row.map(slot => slot.start + slot.width)
  List.filled_by(row.size + 1, index => starts[index] - ends[index])
}

// The new length of the boxes from `first` up to `last`, each with the gap that follows it.
fn length_of(row: [Slot], gaps: [Int], first: Int, last: Int) -> Int {
  row[first..last].sum(slot => slot.new_width) + gaps[first + 1..last + 1].sum()
}

// Tries every layout in which each box either keeps its gap from the one before it, or stays where
// it was, if that one doesn't then overlap it more than it used to.
fn starts_from_leading_edge(row: [Slot], at: Int, gaps: [Int]) -> List<Int> {
  if at == 0 { return [row[0].start] }

  ends = starts_from_leading_edge(row, at - 1, gaps).map(start => start + row[at - 1].new_width)
  var starts = ends.map(end => end + gaps[at])
  if ends.any(end => row[at].start - end >= min(gaps[at], 0)) { starts.push(row[at].start) }
  starts
}

// The room that the row leaves free in the translation.
fn new_free_room(row: [Slot], frame: Frame) -> Int {
  frame.new_width - frame.leading - frame.trailing - row.sum(slot => slot.new_width)
}

fn shared_places(row: [Slot], at: Size, frame: Frame, is_wide: [Bool]) -> List<Int> {
  gaps = gaps_of(row, frame)
  (count, count_before) = (is_wide.count(it => it), is_wide[..at + 1].count(it => it))
  if count_before == 0 or count_before == count { return [] }
  if new_free_room(row, frame) == gaps.sum() { return [] }

  narrow = List.filled_by(gaps.size, index => if is_wide[index] { 0 } else { gaps[index] })
  fixed = frame.leading + narrow[0] + length_of(row, narrow, 0, at)
  pixels_around(fixed * count + (new_free_room(row, frame) - narrow.sum()) * count_before, count)
}

fn centered_places(row: [Slot], at: Size, frame: Frame) -> List<Int> {
  gaps = gaps_of(row, frame)
  inner = gaps[1..row.size]
  if (gaps[0] - gaps[row.size]).abs() > pixel { return [] }
  if inner.any(gap => gap > 24 * pixel and gap > row[0].start) { return [] }

  offset = length_of(row, gaps, 0, at)
  if new_free_room(row, frame) == gaps.sum() { return [row[0].start + offset] }
  pixels_around(2 * (frame.leading + offset) + new_free_room(row, frame) - inner.sum(), 2)
}

pub fn pixels_around(numerator: Int, denominator: Int) -> List<Int> {
  unit = denominator * pixel
  [numerator.floor_div(unit) * pixel, numerator.ceil_div(unit) * pixel]
}
