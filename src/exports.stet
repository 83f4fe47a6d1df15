// Reads one edition of a screen from a designer's export, or says why it's refused.
import graph
import json
import ./layout { Anchor, Arrow, Element, Padding, Point }
import ./pixels { Length, Offset }

// An unknown field is refused, since a misspelled mark would otherwise be ignored.
const fields: List<Str> = [
  "id", "x", "y", "width", "height", "padding", "arrow", "keep_direction", "flipped", "text",
  "optional", "anchor", "wrap", "children",
]

// The JSON library reads no deeper than this.
const max_json_depth = 10_000

// Only the original says what its boxes are attached to.
pub type Role = original | edition

pub fn parse(source: [u8], role: Role) -> Element {
  document = json.parse_with(source, json.Options { max_depth: max_json_depth })
  screen = read_element(document.root(), role)

  // The screen has no siblings to name.
  check_anchors([screen], _ => document.root())
  screen
}

fn read_element(node: json.Node, role: Role) -> Element fails json.Error {
  node.deny_unknown_names(fields)
  Element {
    id: node.at("id").text(min: 1),
    x: read_offset(node.at("x")),
    y: pixels.to_thousandths(read_offset(node.at("y"))),
    width: read_length(node.at("width")),
    height: pixels.to_thousandths(read_length(node.at("height"))),
    padding: read_padding(node.at("padding")),
    arrow: read_arrow(node.at("arrow")),
    keeps_direction: node.at("keep_direction").opt_bool() else false,
    is_flipped: node.at("flipped").opt_bool() else false,
    has_text: node.at("text").opt_text() is some(text) and not text.is_empty(),
    is_optional: node.at("optional").opt_bool() else false,
    anchor: if role == :original { read_anchor(node.at("anchor")) } else { none },
    wrap_gap: if role == :original { read_wrap(node.at("wrap")) } else { none },
    children: read_children(node.at("children"), role),
  }
}

fn read_children(node: json.Node, role: Role) -> List<Element> fails json.Error {
  var children = List<Element>(), ids = Set<Text>()
  if not node.has_value() { return children }

  for item in node.items() {
    child = read_element(item, role)
    if ids.has(child.id) {
      fail item.at("id").error("is already the id of a box in this parent")
    }

    ids.add(child.id)
    children.push(child)
  }

  check_anchors(children, index => node.item(index))
  children
}

fn read_anchor(node: json.Node) -> Anchor? fails json.Error {
  if not node.has_value() { return none }

  node.deny_unknown_names(["edge", "to", "at"])
  edge = read_point(node.at("edge"))
  Anchor {
    edge,
    to: node.at("to").opt_list(min_items: 1, item => item.text()) else [],
    at: if node.at("at").has_value() { read_point(node.at("at")) } else { edge },
  }
}

fn read_point(node: json.Node) -> Point {
  Point.from_name(node.text()) else fail node.error("must be start, center or end")
}

fn read_wrap(node: json.Node) -> Length? {
  if not node.has_value() { return none }

  node.deny_unknown_names(["gap"])
  read_length(node.at("gap"))
}

// `node_of` finds a sibling in the export, for an error's path.
fn check_anchors(siblings: [Element], node_of: fn(Int) -> json.Node) fails json.Error {
  if siblings.all(box => box.anchor is none) { return }

  var index_by_id = Map<Str, Int>(), links = graph.Graph.new()
  for index, box in siblings { index_by_id[box.id] = index }
  for index, box in siblings {
    if box.anchor is some(anchor) {
      for position, id in anchor.to {
        target = index_by_id.get(id)
          else fail node_of(index)
            .at("anchor")
            .at("to")
            .item(position)
            .error("isn't a sibling's id")
        links.add(target)
      }
    }

    links.end_node()
  }

  if links.cycles().find_where(cycle => cycle is not none) is some(index) {
    fail node_of(index).at("anchor").at("to").error("leads back to its own box")
  }
}

fn read_offset(node: json.Node) -> Offset {
  pixels.offset_from(node.float()) else fail node.error("must be within 100,000,000 pixels of 0")
}

fn read_length(node: json.Node) -> Length {
  Length.of(read_offset(node)) else fail node.error("can't be negative")
}

fn read_padding(node: json.Node) -> Padding {
  if not node.has_value() { return Padding {} }

  // Mirroring doesn't affect the top or the bottom, so those are allowed but not used.
  node.deny_unknown_names(["left", "right", "top", "bottom"])
  Padding { left: read_side(node.at("left")), right: read_side(node.at("right")) }
}

fn read_side(node: json.Node) -> Length {
  if node.has_value() { read_length(node) } else { 0 }
}

fn read_arrow(node: json.Node) -> Arrow? {
  name = try node.opt_text()
  arrow = Arrow.from_name(name) else fail node.error("must be left, right, up or down")
  arrow
}
