// With these few values, boxes often touch, have no height, or have their middle on an edge.
type Top = Int where -4 <= it <= 8
type Height = Int where 0 <= it <= 6

fn box_at(y: Top, height: Height) -> Element { Element { id: "a", x: 0, y, width: 0, height } }

test "looking a row up gives the same answer as trying each box" (places: List<(Top, Height)>) {
  boxes = places.first_items(4).map(((y, height)) => box_at(y, height))
  var borrowed = List<read Element>()
  for box in boxes { borrowed.push(box) }

  levels = Levels.of(borrowed)
  for y in -4..=8 {
    for height in 0..=6 {
      box = box_at(y, height)
      expect levels.has_row_of(box) == boxes.any(other => share_a_row(box, other))
    }
  }
}

test "two boxes are on one line exactly when shared rows lead from one to the other" (
  places: List<(Top, Height)>,
) {
  boxes = places.first_items(6).map(((y, height)) => box_at(y, height))
  lines = line_numbers(boxes.map(box => Band.of(box)))
  for index, box in boxes {
    var joined: List<Element> = [box]
    for _ in boxes {
      joined = boxes.filter(a => joined.any(b => share_a_row(a, b)))
    }

    for at, other in boxes {
      expect (lines[at] == lines[index]) == joined.has(other)
      if lines[at] < lines[index] { expect 2 * other.y + other.height < 2 * box.y + box.height }
    }
  }
}
