import ./builders { pixel, px }
import ./places_model { Frame, Slot }

fn pixels_of(places: [Int]) -> List<Int> { Set.of(places.map(whole)).keys().sorted() }

// Takes each box as (start, end, growth) in whole pixels, in a parent that's 300 wide.
fn allowed(boxes: [(Int, Int, Int)], at: Size, parent_growth: Int = 0) -> List<Int> {
  row = boxes.map(((start, end, growth)) => {
    Span { start: start * pixel, end: end * pixel, growth: growth * pixel }
  })

  interior = Interior { start: 0, end: px(300), start_shift: 0, end_shift: parent_growth * pixel }

  pixels_of(allowed_starts(row, at, interior, none))
}

test "a label at the leading edge stays there, whatever its width" {
  expect allowed([(16, 116, each(-40, 0, 40))], 0) == [16]
}

test "a label that grows into its neighbor pushes it" {
  expect allowed([(16, 116, 30), (124, 144, 0)], 1) == [154]
}

test "a neighbor that isn't crowded may follow a label or stay" {
  expect allowed([(16, 116, -30), (124, 144, 0)], 1) == [94, 124]
}

test "a label in a fixed column pushes its own badge" {
  expect allowed([(0, 40, 7), (80, 120, 20), (124, 134, 0)], 2) == [144, 151]
}

test "boxes after the widest gap may keep their distance from the trailing edge" {
  row = [(16, 66, 0), (200, 260, 25), (268, 284, 0)]
  expect allowed(row, 0) == [16]
  expect allowed(row, 1) == [175, 200]
  expect allowed(row, 2) == [268, 293]
  expect allowed([(268, 284, 0)], 0, parent_growth: 50) == [268, 318]
}

test "a centered title may stay centered, on either side of a half pixel" {
  expect allowed([(8, 32, 0), (100, 200, 20)], 1) == [90, 100]
  expect allowed([(8, 32, 0), (100, 200, 21)], 1) == [89, 90, 100]
}

test "a centered row may stay centered, even if it nearly fills the room inside the padding" {
  expect allowed([(50, 70, 0), (78, 250, -100)], 0) == [50, 100, 150]
  row = [
    Span { start: px(16), end: px(36), growth: 0 },
    Span { start: px(44), end: px(84), growth: px(-10) },
  ]
  interior = Interior { start: px(16), end: px(84), start_shift: 0, end_shift: 0 }
  expect pixels_of(allowed_starts(row, 0, interior, none)) == [16, 21, 26]
}

test "evenly spread boxes may stay evenly spread" {
  expect allowed([(0, 40, 10), (120, 160, 30), (240, 300, 0)], 1) == [90, 110, 120, 130]
}

test "a full row may be aligned to either edge, or centered" {
  expect allowed([(0, 100, 0), (108, 300, -20)], 0) == [0, 10, 20]
  expect allowed([(0, 100, 0), (125, 300, -20)], 0) == [0]
}

// These few values make equal gaps common, and fall on both sides of each limit.
table Gap  | size: Int {
  overlap  | px(-4)
  touching | 0
  usual    | px(8)
  ordinary | px(24)
  beyond   | px(24.2)
  wide     | px(40)
  as_wide  | px(41)
  wider    | px(41.2)
}

table Growth    | size: Int {
  same          | 0
  shrunk        | px(-8)
  tiny          | px(0.4)
  fills_gap     | px(8)
  overflows_gap | px(8.2)
  large         | px(31)
}

type Padding = Int where 0 <= it <= 40

test "a box is allowed the places that a plain model lists, and no others" (
  boxes: List<(Gap, Growth)>,
  last_gap: Gap,
  parent_growth: Growth,
  padding: Padding,
) {
  var slots = List<Slot>(), end = padding * pixel
  for (gap, growth) in boxes.first_items(8) {
    slots.push(Slot { start: end + gap.size, width: px(30), new_width: px(30) + growth.size })

    end += gap.size + px(30)
  }

  row = slots.map(slot => {
    Span { start: slot.start, end: slot.start + slot.width, growth: slot.new_width - slot.width }
  })

  end += last_gap.size
  interior = Interior { start: padding * pixel, end, start_shift: 0, end_shift: parent_growth.size }

  frame = Frame {
    leading: interior.start,
    trailing: 0,
    width: end,
    new_width: end + interior.end_shift,
  }

  for at in 0..row.size {
    // The neighbor is at and near each place that it may have, and at one that it may not.
    places = if at == 0 {
      List<Int>()
    } else {
      allowed_starts(row, at - 1, interior, none) + [px(9999)]
    }

    var neighbors: List<Int?> = [none]
    for place in places { neighbors.extend([place, place + px(0.2)]) }
    for neighbor in neighbors {
      expect Set.of(allowed_starts(row, at, interior, neighbor))
        == places_model.listed_places(slots, at, frame, neighbor)
    }
  }
}

test "a box in a fixed column stays, if a label only pushes its neighbor toward it" {
  expect allowed([(0, 40, 30), (48, 68, 0), (98, 118, 0)], 2) == [98, 128]
  expect allowed([(0, 40, 31), (48, 68, 0), (98, 118, 0)], 2) == [129]
}

test "a box can't stay under a neighbor that has grown a little and been pushed a lot" {
  expect allowed([(0, 40, 30), (48, 68, 5), (76, 96, 0)], 2) == [111]
}

test "a box may keep to the trailing edge, wherever its neighbor has been pushed" {
  row = [
    Span { start: 0, end: px(30), growth: px(-20) },
    Span { start: px(38), end: px(68), growth: px(20) },
    Span { start: px(200), end: px(230), growth: 0 },
    Span { start: px(238), end: px(268), growth: 0 },
  ]
  interior = Interior { start: 0, end: px(276), start_shift: 0, end_shift: 0 }
  expect pixels_of(allowed_starts(row, 3, interior, neighbor: px(220))) == [238, 258]
}

test "a centered title that keeps its width may stay centered, however long its neighbor is" {
  expect allowed([(0, 90, 20), (100, 200, 0)], 1) == [100, 120]
}
