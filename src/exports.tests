import ./builders { pixel, px }
import ./sketches { Scale, Sketch }

// Makes an export of one box, with these fields added.
fn box_with(more: Str) -> Text {
  `{"id": "a", "x": 0, "y": 0, "width": 9, "height": 9` + more + "}"
}

fn parse_original(source: [u8]) -> Element { parse(source, :original) }

fn refusal(source: Str) -> Text {
  _ = parse_original(source) catch e { return e.public_message() }
  "accepted"
}

test "every field is read" {
  source = """
    \{"id": "bar", "x": -2.5, "y": 4, "width": 1e2, "height": 20.25, "keep_direction": true,
     "padding": \{"left": 16, "top": 3}, "flipped": true, "text": "مرحبا", "optional": true,
     "children": [\{"id": "back", "x": 1, "y": 2, "width": 3, "height": 4, "arrow": "left"}]}
    """
  back = Element { id: "back", x: px(1), y: px(2), width: px(3), height: px(4), arrow: :left }

  expect parse_original(source) == Element {
    id: "bar",
    x: px(-2.5),
    y: px(4),
    width: px(100),
    height: px(20.25),
    padding: Padding { left: px(16) },
    keeps_direction: true,
    is_flipped: true,
    has_text: true,
    is_optional: true,
    children: [back],
  }
}

fn in_pixels(millionths: Int) -> F64 { F64(millionths) / F64(pixel) }

// A field that has its usual value is left out, or else is written as false, zero or empty.
fn exported(box: Element, writes_all: Bool) -> Text {
  var members: List<Text> = [`"id": ` + json.encode(box.id)]
  for (name, value) in [("x", box.x), ("y", box.y), ("width", box.width), ("height", box.height)] {
    members.push("\"{name}\": {in_pixels(value)}")
  }

  (left, right) = (in_pixels(box.padding.left), in_pixels(box.padding.right))
  children = box.children.map(child => exported(child, writes_all))
  others: List<(Str, Text, Str)> = [
    ("padding", "\{\"left\": {left}, \"right\": {right}}", `{"left": 0, "right": 0}`),
    ("arrow", if box.arrow is some(arrow) { "\"{arrow.name}\"" } else { "null" }, "null"),
    ("keep_direction", "{box.keeps_direction}", "false"),
    ("flipped", "{box.is_flipped}", "false"),
    ("text", if box.has_text { `" "` } else { `""` }, `""`),
    ("optional", "{box.is_optional}", "false"),
    ("children", "[{children.join(", ")}]", "[]"),
  ]
  for (name, value, usual) in others {
    if writes_all or value != usual { members.push("\"{name}\": {value}") }
  }

  "\{{members.join(", ")}}"
}

test "a screen is read as it was exported, whether or not empty fields are left out" (
  sketch: Sketch,
) {
  (_, edition) = sketch.editions(each(Scale.all), can_resize: true)
  expect parse(exported(edition, writes_all: each(false, true)), each(Role.all)) == edition
}

test "a flag that's false is the same as none" {
  expect parse_original(box_with(`, "keep_direction": false, "flipped": false, "optional": false`))
    == parse_original(box_with(""))
}

test "`optional` takes the values that `keep_direction` does, in either edition" {
  (value, role) = (each(`"yes"`, `"true"`, "1", "0", "[]", "\{}", "null"), each(Role.all))
  outcomes = ["optional", "keep_direction"].map(name => {
    _ = parse(box_with(", \"{name}\": {value}"), role) catch e { return e.public_message() }
    "accepted"
  })

  expect outcomes[0] == outcomes[1].replace("keep_direction", "optional")
  expect outcomes[0]
    == if value == "null" { "accepted" } else { `"optional": must be true or false` }
}

test "nothing in an export is passed over" {
  expect parse_original(box_with("") + box_with("")) fails json.Error { .. }
  expect parse_original(
    box_with(`, "children": [` + box_with("") + `], "children": []`)
  ) fails json.Error { .. }

  expect refusal(box_with(`, "children": ` + box_with(""))) == `"children": must be a list`
  expect refusal(box_with(`, "children": [null]`)) == `"children[0]": is needed`
  expect refusal(box_with(`, "children": [` + box_with(`, "colour": 1`) + "]"))
    == `"children[0].colour": isn't allowed here`
  expect refusal(box_with(`, "padding": {"start": 4}`)) == `"padding.start": isn't allowed here`
  expect refusal(box_with(`, "flipped": 1`)) == `"flipped": must be true or false`
  expect refusal(box_with(`, "text": 7`)) == `"text": must be a string`
}

test "a box needs an id, a place and a size" {
  (name, value) = each(("id", `"a"`), ("x", "0"), ("y", "0"), ("width", "9"), ("height", "9"))
  member = "\"{name}\": {value}"
  expect refusal(box_with("").replace(member, `"text": ""`)) == "\"{name}\": is needed"
  wrong = if name == "id" { `""` } else if value == "9" { "-1" } else { "100000001" }
  expect refusal(box_with("").replace(member, "\"{name}\": {wrong}")).starts_with("\"{name}\": ")
}

test "a mistake in an export is refused, with its place" {
  expect refusal(box_with("")) == "accepted"
  expect refusal("") == "must be JSON, but is empty"
  expect refusal("[]") == "must be an object"
  expect refusal(box_with(`, "keep_directon": true`))
    == `"keep_directon": isn't allowed here. Did you mean keep_direction?`
  expect refusal(box_with(`, "keep_direction": "yes"`)) == `"keep_direction": must be true or false`
  expect refusal(box_with(`, "arrow": "back"`)) == `"arrow": must be left, right, up or down`
  expect refusal(box_with(`, "padding": 4`)) == `"padding": must be an object`
  expect refusal(box_with(`, "padding": {"left": -1}`)) == `"padding.left": can't be negative`
  expect refusal(box_with(`, "padding": {"right": 1e9}`))
    == `"padding.right": must be within 100,000,000 pixels of 0`
  expect refusal(box_with(`, "children": [{"id": "b"}]`)) == `"children[0].x": is needed`
  expect refusal(box_with(`, "children": [` + box_with("") + "," + box_with("") + "]"))
    == `"children[1].id": is already the id of a box in this parent`
}

test "a damaged export is read or refused, and never panics" (position: u16, new_byte: u8?) {
  more = `, "padding": {"left": 1.5}, "children": [` + box_with(`, "arrow": "up"`) + "]"
  var source = box_with(more).into_bytes()
  index = Int(position) % source.size
  if new_byte is some(byte) {
    source[index] = byte
    _ = parse_original(source) catch _ { return }
  } else {
    expect parse_original(source[..index]) fails json.Error { .. }
  }
}

// Makes an export whose boxes a, b and so on have these anchors.
fn with_anchors(anchors: [Str]) -> Text {
  children = List.filled_by(anchors.size, index => {
    box_with(`, "anchor": ` + anchors[index])
      .replace(`"id": "a"`, "\"id\": \"{"abcd"[index..index + 1]}\"")
  })

  box_with(`, "children": [` + children.join(", ") + "]")
}

test "an anchor is read, and its `at` is its `edge` unless it's given" {
  source =
    with_anchors([`{"edge": "start", "to": ["b", "c"], "at": "end"}`, `{"edge": "center"}`, "null"])
  expect parse_original(source).children.map(child => child.anchor) == [
    Anchor { edge: :start, to: ["b", "c"], at: :end },
    Anchor { edge: :center, at: :center },
    none,
  ]
}

test "a faulty anchor is refused in the original, and ignored in the edition" {
  (anchor, message) = each(
    (`{}`, `anchor.edge": is needed`),
    (`"start"`, `anchor": must be an object`),
    (`{"edge": "left"}`, `anchor.edge": must be start, center or end`),
    (`{"edge": "end", "at": "top"}`, `anchor.at": must be start, center or end`),
    (`{"edge": "end", "offset": 4}`, `anchor.offset": isn't allowed here`),
    (`{"edge": "end", "to": []}`, `anchor.to": must have 1 or more items`),
    (`{"edge": "end", "to": "b"}`, `anchor.to": must be a list`),
    (`{"edge": "end", "to": [1]}`, `anchor.to[0]": must be a string`),
    (`{"edge": "end", "to": ["b", "z"]}`, `anchor.to[1]": isn't a sibling's id`),
    (`{"edge": "end", "to": ["a"]}`, `anchor.to": leads back to its own box`),
  )
  expect refusal(with_anchors([anchor, "null"])) == `"children[0].` + message
  expect parse(with_anchors([anchor, "null"]), :edition)
    == parse_original(with_anchors(["null", "null"]))
}

fn anchor_to(ids: Str) -> Text {
  `{"edge": "end", "to": ` + json.encode(ids.words().list()) + "}"
}

test "anchors may lead to one box by two ways, but not round in a circle" {
  expect refusal(with_anchors([anchor_to("b c b"), anchor_to("d"), anchor_to("d"), "null"]))
    == "accepted"
  expect refusal(with_anchors([anchor_to("b"), anchor_to("c"), anchor_to("d"), anchor_to("b")]))
    == `"children[1].anchor.to": leads back to its own box`
}

test "the screen has no sibling to name, and a child isn't one" {
  expect refusal(box_with(`, "anchor": {"edge": "end"}`)) == "accepted"
  child = box_with("").replace(`"a"`, `"b"`)
  expect refusal(box_with(`, "anchor": ` + anchor_to("b") + `, "children": [` + child + "]"))
    == `"anchor.to[0]": isn't a sibling's id`
}

test "a wrap's gap is read" {
  expect parse_original(box_with(`, "wrap": {"gap": 7.5}`)).wrap_gap == px(7.5)
  expect parse_original(box_with(`, "wrap": {"gap": 0}`)).wrap_gap == 0
}

test "a faulty wrap is refused in the original, and ignored in the edition" {
  (wrap, message) = each(
    (`{}`, `"wrap.gap": is needed`),
    (`8`, `"wrap": must be an object`),
    (`{"gap": -1}`, `"wrap.gap": can't be negative`),
    (`{"gap": "8"}`, `"wrap.gap": must be a number`),
    (`{"gap": 8, "align": "end"}`, `"wrap.align": isn't allowed here`),
  )
  expect refusal(box_with(`, "wrap": ` + wrap)) == message
  expect parse(box_with(`, "wrap": ` + wrap), :edition) == parse_original(box_with(""))
}
