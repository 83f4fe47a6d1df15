// Exports whose numbers have fractions, from their text to the report.
import ./layout
import ./reports { faults, misplaced }

// Makes the export of a screen that has one row, from each box's x and width.
fn export(width: Int, boxes: [(Text, Text)], more: Str = "") -> Text {
  children = List.filled_by(boxes.size, index => {
    (x, length) = boxes[index]
    "\{\"id\": \"{index}\", \"x\": {x}, \"y\": 0, \"width\": {length}, \"height\": 20}"
  })

  "\{\"id\": \"s\", \"x\": 0, \"y\": 0, \"width\": {width}, \"height\": 20, {more}"
    + "\"children\": [{children.join(", ")}]}"
}

fn faults_in(original: Str, edition: Str) -> List<Text> {
  faults(layout.parse(original, :original), layout.parse(edition, :edition))
}

// Checks one box, given its x in each edition.
fn one_box(x: Str, mirrored_x: Str, width: Str) -> List<Text> {
  faults_in(export(360, [(copy x, copy width)]), export(360, [(copy mirrored_x, copy width)]))
}

test "with long fractions, an exact mirror passes and a box that's a pixel off doesn't" {
  expect one_box("10.4946", "329.5048", "20.0006") == []
  expect one_box("10.4946", "328.5048", "20.0006") == ["s/0 {misplaced(11, 10)}"]
}

test "a box passes if it's less than a quarter of a pixel from its place" {
  expect one_box("10.49", "329.49", "20.01") == []
  expect one_box("10.4", "329.4", "20.1") == []
  expect one_box("10.3", "329.451", "20") == []
  expect one_box("10.3", each("329.45", "329.4"), "20") == ["s/0 {misplaced(11, 10)}"]
}

// Fills a wrap's one line with equal cells from the right, and moves one toward that edge.
fn mirrored_cells(count: Int, width: Int, moved: Int = -1) -> Text {
  length = F64(width) / F64(count)
  export(width, List.filled_by(count, index => {
    ("{F64(count - 1 - index) * length + if index == moved { 1.0 } else { 0.0 }}", "{length}")
  }))
}

fn cells(count: Int, width: Int) -> Text {
  length = F64(width) / F64(count)
  boxes = List.filled_by(count, index => ("{F64(index) * length}", "{length}"))
  export(width, boxes, `"wrap": {"gap": 0}, `)
}

test "the middle of 28 equal cells passes at its half pixel, and not a pixel from it" {
  expect faults_in(cells(28, 320), mirrored_cells(28, 345)) == []
  expect faults_in(cells(28, 320), mirrored_cells(28, 345, moved: 14))
    == ["s/14 {misplaced(172, 173)}"]
}
