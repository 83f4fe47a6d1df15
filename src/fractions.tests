// Exports whose numbers have fractions, from their text to the report.
import ./answers { faults, misplaced }
import ./exports

// Makes the export of a screen that has one row, from each box's x and width.
fn export(width: Int, boxes: [(Text, Text)], more: Str = "") -> Text {
  children = List.filled_by(boxes.size, index => {
    (x, length) = boxes[index]
    "\{\"id\": \"{index}\", \"x\": {x}, \"y\": 0, \"width\": {length}, \"height\": 20}"
  })

  "\{\"id\": \"s\", \"x\": 0, \"y\": 0, \"width\": {width}, \"height\": 20, {more}"
    + "\"children\": [{children.join(", ")}]}"
}

fn faults_in(original: Str, edition: Str) -> List<Text> {
  faults(exports.parse(original, :original), exports.parse(edition, :edition))
}

// Checks one box, given its x in each edition.
fn one_box(x: Str, mirrored_x: Str, width: Str) -> List<Text> {
  faults_in(export(360, [(copy x, copy width)]), export(360, [(copy mirrored_x, copy width)]))
}

test "with long fractions, an exact mirror passes and a box that's a pixel off doesn't" {
  expect one_box("10.4946", "329.5048", "20.0006") == []
  expect one_box("10.4946", "328.5048", "20.0006") == ["s/0 {misplaced(11, 10)}"]
}

test "a box passes if it's less than a quarter of a pixel from its place" {
  expect one_box("10.49", "329.49", "20.01") == []
  expect one_box("10.4", "329.4", "20.1") == []
  expect one_box("10.3", "329.451", "20") == []
  expect one_box("10.3", each("329.45", "329.4"), "20") == ["s/0 {misplaced(11, 10)}"]
}

test "rounding doesn't change the order of two boxes that are at their places" {
  original = export(360, [("10.4", "20"), ("10.5", "20")], each("", `"wrap": {"gap": 0}, `))
  expect faults_in(original, export(360, [("329.5", "20"), ("329.6", "20")])) == []
}

test "a box is clear of a neighbor that only rounding has pushed over it" {
  original = export(360, [("10.4", "20"), ("30.4", "20")])
  expect faults_in(original, export(360, [("319.5", "30"), ("299.6", "20")])) == []
}

// Fills a wrap's one line with equal cells from the right, and moves one toward that edge.
fn mirrored_cells(count: Int, width: Int, moved: Int = -1) -> Text {
  length = F64(width) / F64(count)
  export(width, List.filled_by(count, index => {
    ("{F64(count - 1 - index) * length + if index == moved { 1.0 } else { 0.0 }}", "{length}")
  }))
}

fn cells(count: Int, width: Int) -> Text {
  length = F64(width) / F64(count)
  boxes = List.filled_by(count, index => ("{F64(index) * length}", "{length}"))
  export(width, boxes, `"wrap": {"gap": 0}, `)
}

test "the middle of 28 equal cells passes at its half pixel, and not a pixel from it" {
  expect faults_in(cells(28, 320), mirrored_cells(28, 345)) == []
  expect faults_in(cells(28, 320), mirrored_cells(28, 345, moved: 14))
    == ["s/14 {misplaced(172, 173)}"]
}

test "a width that differs by less than a thousandth of a pixel hasn't changed" {
  // If it had, centering would let the box be at 99 or 100.
  original = export(360, [("99.5", "161")])
  expect faults_in(original, export(360, [("100.4", "161.00002")]))
    == ["s/0 {misplaced(99, 100)} (failed to mirror)"]
}

test "a gap of 24 px is no wider for being written as a 32-bit float" {
  original =
    export(360, [("16.100000381469727", "100.19999694824219"), ("140.3000030517578", "203")])
  expect faults_in(original, export(360, [("223.7", "100.2"), ("16.7", "183")])) == []
}

test "a pixel's slip isn't lost in the seventh decimal" {
  expect one_box("10.4950004", "328.5049988", "20.0000008") == ["s/0 {misplaced(12, 11)}"]
  expect one_box("10.4949996", "328.5049998", "20.0000006") == ["s/0 {misplaced(12, 11)}"]
  expect one_box("1.4949998", "358.0100005", "1.4949997") == ["s/0 {misplaced(1, 2)}"]
}

// These numbers are in billionths of a pixel, so that an export can be exact to nine decimals.
const pixel = 1_000_000_000

type Whole = Int where 1 <= it <= 60
type Fraction = Int where 0 <= it < pixel
type Wobble = Int where -9 <= it <= 9
type Digits = Int where 0 <= it <= 6

// A length, whose fraction is often very near to where rounding changes.
data Number { whole: Whole, fraction: Fraction?, wobble: Wobble, digits: Digits }

fn Number.value(self) -> Int {
  @whole * pixel + (@fraction else pixel * 495 / 1000) + @wobble * Int(10).pow(@digits)
}

fn written(number: Int, decimals: Int = 9) -> Text { (F64(number) / F64(pixel)).to_fixed(decimals) }

// Checks a box at `x` whose edition is this much further from the leading edge.
fn slipped_box(x: Int, width: Int, slip: Int, decimals: Int = 9) -> List<Text> {
  length = written(width, decimals)
  original = export(360, [(written(x, decimals), length)], each("", `"wrap": {"gap": 0}, `))
  mirrored_x = 360 * pixel - x - width - slip
  faults_in(original, export(360, [(written(mirrored_x, decimals), length)]))
}

test "an exact mirror passes, however many decimals its export is rounded to" (
  x: Number,
  width: Number,
) {
  expect slipped_box(x.value(), width.value(), 0, decimals: each(1..=9)) == []
}

test "a box that's a pixel off is reported as a pixel off, however many decimals it has" (
  x: Number,
  width: Number,
) {
  slip = each(-1, 1)
  [fault] = slipped_box(x.value(), width.value(), slip * pixel) else panic("it should be blamed")
  expect [0, 1, 2].any(up => fault == "s/0 {misplaced(x.whole + up + slip, x.whole + up)}")
}

type Cells = Int where 2 <= it <= 150

test "equal cells pass at their places, and not a pixel from them" (
  count: Cells,
  growth: Whole,
  choice: u8,
) {
  (original, width) = (cells(count, 320), 320 + growth)
  expect faults_in(original, mirrored_cells(count, width)) == []

  moved = each(count / 2, Int(choice) % count)
  expect faults_in(original, mirrored_cells(count, width, moved))
    .any(it => it.starts_with("s/{moved} misplaced"))
}
