// Finds a parent's lone boxes, which are the children that only one edition has. Each is missing or
// extra, unless it's optional.
import ./box_rules
import ./layout { Element, Pair }
import ./screen_rules { has_required_children_of }

pub data LoneBoxes { in_original: List<read Element>, in_edition: List<read Element> }

pub fn LoneBoxes.of(parent: Pair) -> LoneBoxes {
  claim if box_rules.has_same_children(parent) {
    result.in_original.is_empty() and result.in_edition.is_empty()
  }

  claim result.are_all_optional()
    == (has_required_children_of(parent.edition, parent.original)
      and has_required_children_of(parent.original, parent.edition))

  LoneBoxes {
    in_original: unpaired_children(parent.original, parent.edition),
    in_edition: unpaired_children(parent.edition, parent.original),
  }
}

// Returns each child of `parent` that `other` lacks.
fn unpaired_children(parent: Element, other: Element) -> List<read Element> {
  claim every box in result {
    parent.children.has(box) and not box_rules.has_partner(box, other)
  }

  claim every child in parent.children { box_rules.has_partner(child, other) or result.has(child) }

  other_ids = Set.of(other.children.map(child => child.id[..]))
  var unpaired = List<read Element>()
  for child in parent.children {
    if not other_ids.has(child.id) { unpaired.push(child) }
  }

  unpaired
}

pub fn LoneBoxes.missing(self) -> List<read Element> {
  @in_original.filter(box => not box.is_optional)
}

pub fn LoneBoxes.extra(self) -> List<read Element> {
  @in_edition.filter(box => not box.is_optional)
}

pub fn LoneBoxes.are_all_optional(self) -> Bool {
  @in_original.all(box => box.is_optional) and @in_edition.all(box => box.is_optional)
}

pub fn LoneBoxes.has_optional(self) -> Bool {
  @in_original.any(box => box.is_optional) or @in_edition.any(box => box.is_optional)
}

// An optional lone box in its row, or on its line of a wrap. `gap` comes and goes with it.
pub data OptionalBox { start: Int, width: Int, gap: Int }

pub fn OptionalBox.end(self) -> Int { @start + @width }

// How much longer it makes that row or line.
pub fn OptionalBox.footprint(self) -> Int { @width + @gap }
