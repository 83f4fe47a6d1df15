// With these few values, boxes often touch, have no height, or have their middle on an edge.
type Top = Int where -4 <= it <= 8
type Height = Int where 0 <= it <= 6

fn box_at(y: Top, height: Height) -> Element { Element { id: "a", x: 0, y, width: 0, height } }

test "looking a row up gives the same answer as trying each box" (places: List<(Top, Height)>) {
  boxes = places.first_items(4).map(((y, height)) => box_at(y, height))
  var borrowed = List<read Element>()
  for box in boxes { borrowed.push(box) }

  levels = Levels.of(borrowed)
  for y in -4..=8 {
    for height in 0..=6 {
      box = box_at(y, height)
      expect levels.has_row_of(box) == boxes.any(other => share_a_row(box, other))
    }
  }
}
