import ./sketches { Scale, Sketch }

// Makes an export of one box, with these fields added.
fn box_with(more: Str) -> Text {
  `{"id": "a", "x": 0, "y": 0, "width": 9, "height": 9` + more + "}"
}

fn refusal(source: Str) -> Text {
  _ = parse(source) catch e { return e.public_message() }
  "accepted"
}

test "every field is read" {
  source = """
    \{"id": "bar", "x": -2.5, "y": 4, "width": 1e2, "height": 20.25, "keep_direction": true,
     "padding": \{"left": 16, "top": 3}, "flipped": true, "text": "مرحبا",
     "children": [\{"id": "back", "x": 1, "y": 2, "width": 3, "height": 4, "arrow": "left"}]}
    """
  back = Element { id: "back", x: 1000, y: 2000, width: 3000, height: 4000, arrow: :left }
  expect parse(source) == Element {
    id: "bar",
    x: -2500,
    y: 4000,
    width: 100_000,
    height: 20_250,
    padding: Padding { left: 16_000 },
    keeps_direction: true,
    is_flipped: true,
    has_text: true,
    children: [back],
  }
}

fn in_pixels(thousandths: Int) -> F64 { F64(thousandths) / 1000.0 }

// Leaves out each field that has its usual value.
fn exported(box: Element) -> Text {
  var members: List<Text> = [`"id": ` + json.encode(box.id)]
  for (name, value) in [("x", box.x), ("y", box.y), ("width", box.width), ("height", box.height)] {
    members.push("\"{name}\": {in_pixels(value)}")
  }

  (left, right) = (in_pixels(box.padding.left), in_pixels(box.padding.right))
  if box.padding != Padding {} {
    members.push("\"padding\": \{\"left\": {left}, \"right\": {right}}")
  }

  if box.arrow is some(arrow) { members.push("\"arrow\": \"{arrow.name}\"") }
  if box.keeps_direction { members.push(`"keep_direction": true`) }
  if box.is_flipped { members.push(`"flipped": true`) }
  if box.has_text { members.push(`"text": ""`) }
  if not box.children.is_empty() {
    members.push("\"children\": [{box.children.map(child => exported(child)).join(", ")}]")
  }

  "\{{members.join(", ")}}"
}

test "a screen is read as it was exported" (sketch: Sketch) {
  (_, edition) = sketch.editions(each(Scale.all), can_resize: true)
  expect parse(exported(edition)) == edition
}

test "a flag that's false is the same as none" {
  expect parse(box_with(`, "keep_direction": false, "flipped": false`)) == parse(box_with(""))
}

test "nothing in an export is passed over" {
  expect parse(box_with("") + box_with("")) fails json.Error { .. }
  expect parse(box_with(`, "children": [` + box_with("") + `], "children": []`)) fails json.Error {
    ..,
  }

  expect refusal(box_with(`, "children": ` + box_with(""))) == `"children": must be a list`
  expect refusal(box_with(`, "children": [null]`)) == `"children[0]": is needed`
  expect refusal(box_with(`, "children": [` + box_with(`, "colour": 1`) + "]"))
    == `"children[0].colour": isn't allowed here`
  expect refusal(box_with(`, "padding": {"start": 4}`)) == `"padding.start": isn't allowed here`
  expect refusal(box_with(`, "flipped": 1`)) == `"flipped": must be true or false`
  expect refusal(box_with(`, "text": 7`)) == `"text": must be a string`
}

test "a box needs an id, a place and a size" {
  (name, value) = each(("id", `"a"`), ("x", "0"), ("y", "0"), ("width", "9"), ("height", "9"))
  member = "\"{name}\": {value}"
  expect refusal(box_with("").replace(member, `"text": ""`)) == "\"{name}\": is needed"
  wrong = if name == "id" { `""` } else if value == "9" { "-1" } else { "100000001" }
  expect refusal(box_with("").replace(member, "\"{name}\": {wrong}")).starts_with("\"{name}\": ")
}

test "a mistake in an export is refused, with its place" {
  expect refusal(box_with("")) == "accepted"
  expect refusal("") == "must be JSON, but is empty"
  expect refusal("[]") == "must be an object"
  expect refusal(box_with(`, "keep_directon": true`))
    == `"keep_directon": isn't allowed here. Did you mean keep_direction?`
  expect refusal(box_with(`, "keep_direction": "yes"`)) == `"keep_direction": must be true or false`
  expect refusal(box_with(`, "arrow": "back"`)) == `"arrow": must be left, right, up or down`
  expect refusal(box_with(`, "padding": 4`)) == `"padding": must be an object`
  expect refusal(box_with(`, "padding": {"left": -1}`)) == `"padding.left": can't be negative`
  expect refusal(box_with(`, "padding": {"right": 1e9}`))
    == `"padding.right": must be within 100,000,000 pixels of 0`
  expect refusal(box_with(`, "children": [{"id": "b"}]`)) == `"children[0].x": is needed`
  expect refusal(box_with(`, "children": [` + box_with("") + "," + box_with("") + "]"))
    == `"children[1].id": is already the id of a box in this parent`
}

test "a damaged export is read or refused, and never panics" (position: u16, new_byte: u8?) {
  more = `, "padding": {"left": 1.5}, "children": [` + box_with(`, "arrow": "up"`) + "]"
  var source = box_with(more).into_bytes()
  index = Int(position) % source.size
  if new_byte is some(byte) {
    source[index] = byte
    _ = parse(source) catch _ { return }
  } else {
    expect parse(source[..index]) fails json.Error { .. }
  }
}
