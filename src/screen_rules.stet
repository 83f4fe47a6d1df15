// What README.md asks of a box and everything inside it, as terms for claims. Both editions are as
// the screen shows them. None of these terms depends on where the box itself is.
import ./box_rules
import ./context { Context }
import ./findings { Finding }
import ./layout { Element, Pair }
import ./screen_lemmas

// Everything in the box is as it should be, apart from the order of siblings.
pub spec fn is_right(original: Element, edition: Element, outer: Context) -> Bool {
  context = inside(outer, original, edition)
  has_right_parts(original, edition, context)
    and box_rules.are_placed(
      Pair { original, edition },
      pairs_of(original, edition),
      context.keeps_direction,
    )
    and every child in original.children {
      if partner(child, edition) is some(other) { is_right(child, other, context) }
    }
}

// No two siblings in the box have changed order while both are in places that are allowed. That
// can only happen where widths have changed, or between the lines of a wrap.
pub spec fn is_in_order(original: Element, edition: Element, outer: Context) -> Bool {
  context = inside(outer, original, edition)
  box_rules.are_in_order(
    Pair { original, edition },
    pairs_of(original, edition),
    context.keeps_direction,
  )
    and every child in original.children {
      if partner(child, edition) is some(other) { is_in_order(child, other, context) }
    }
}

pub spec fn is_faultless(original: Element, edition: Element, outer: Context) -> Bool {
  is_right(original, edition, outer) and is_in_order(original, edition, outer)
}

// The only mistake is the place of one box that no anchor names, and no box around that one has
// gained or lost a flip. `route` leads down to it, by each child's position among those that both
// editions have.
pub spec fn is_only_misplaced(
  route: [Int],
  original: Element,
  edition: Element,
  outer: Context,
) -> Bool {
  decreases route.size

  index = route.first() else return false
  (parent, children) = (Pair { original, edition }, pairs_of(original, edition))
  child = children.get(index) else return false
  context = inside(outer, original, edition)
  is_placed = box_rules.is_placed(parent, children, index, context.keeps_direction)

  not context.has_flip
    and not context.is_reflected
    and is_in_order(original, edition, outer)
    and has_right_parts(original, edition, context)
    and box_rules.are_placed_except(parent, children, context.keeps_direction, index)
    and (every at, sibling in children {
      at == index or is_right(sibling.original, sibling.edition, context)
    })
    and if route.size == 1 {
      not is_placed and is_right(child.original, child.edition, context)
    } else {
      is_placed and is_only_misplaced(route[1..], child.original, child.edition, context)
    }
}

// Only the box at the end of the route is listed, with one fault, which isn't a knock-on effect.
pub spec fn blames_only(
  found: [Finding],
  route: [Int],
  original: Element,
  edition: Element,
  path: [u8],
) -> Bool {
  found.size == 1
    and found[0].path.bytes == path + path_below(original, edition, route)
    and found[0].faults.size == 1
    and not found[0].faults[0].is_knock_on
}

// Some box has a fault that isn't a knock-on effect.
pub spec fn blames_a_box(found: [Finding]) -> Bool {
  any finding in found {
    any fault in finding.faults { not fault.is_knock_on }
  }
}

// The ids along the route, each after a slash.
pub spec fn path_below(original: Element, edition: Element, route: [Int]) -> [u8] {
  decreases route.size

  index = route.first() else return []
  child = pairs_of(original, edition).get(index) else return []
  "/".bytes + child.original.id.bytes + path_below(child.original, child.edition, route[1..])
}

// A mark in either edition holds for everything inside the box.
pub spec fn inside(outer: Context, original: Element, edition: Element) -> Context {
  changes_flip = original.is_flipped != edition.is_flipped
  Context {
    keeps_direction: outer.keeps_direction or original.keeps_direction or edition.keeps_direction,
    has_flip: outer.has_flip or changes_flip,
    is_reflected: outer.is_reflected != changes_flip,
    is_backwards: outer.is_backwards != edition.is_flipped,
  }
}

pub spec fn has_right_parts(original: Element, edition: Element, context: Context) -> Bool {
  box_rules.has_right_padding(Pair { original, edition }, context.keeps_direction)
    and has_right_arrow(original, edition, context.keeps_direction)
    and faces_the_right_way(original, edition, context)
    and has_required_children_of(edition, original)
    and has_required_children_of(original, edition)
}

pub spec fn has_right_arrow(original: Element, edition: Element, is_kept: Bool) -> Bool {
  match original.arrow {
    some(:left) if not is_kept => edition.arrow == :right
    some(:right) if not is_kept => edition.arrow == :left
    else => edition.arrow == original.arrow
  }
}

pub spec fn faces_the_right_way(original: Element, edition: Element, context: Context) -> Bool {
  if original.has_text or edition.has_text { return not context.is_backwards }

  is_picture = has_only_its_own_optional_children(original, edition)
    and has_only_its_own_optional_children(edition, original)
    and edition.arrow is not some(:left | :right)
  not (is_picture and context.keeps_direction and context.is_reflected)
}

pub spec fn has_only_its_own_optional_children(box: Element, other: Element) -> Bool {
  every child in box.children {
    child.is_optional and not box_rules.has_partner(child, other)
  }
}

pub spec fn has_required_children_of(parent: Element, other: Element) -> Bool {
  every child in other.children { child.is_optional or box_rules.has_partner(child, parent) }
}

// An export that repeats an id in one parent is refused, so the last is the only one.
pub spec fn partner(child: Element, edition: Element) -> Element? {
  edition.children.get(try edition.children.find_last_where(other => other.id == child.id))
}

// The children that both editions have. This doesn't call `partner`, since a Pair would borrow that
// temporary copy, and `stet test --coverage` then reads it after it's gone.
pub spec fn pairs_of(original: Element, edition: Element) -> [Pair] {
  pairs_among(original.children, edition)
}

pub spec fn pairs_among(children: [Element], edition: Element) -> [Pair] {
  claim result.size <= children.size
  claim every pair in result {
    any child in children {
      identical(child, pair.original) and identical(partner(child, edition), some(pair.edition))
    }
  }

  claim every child in children {
    if partner(child, edition) is some(other) {
      any pair in result {
        identical(pair.original, child) and identical(pair.edition, other)
      }
    }
  }

  if children.size == 0 { return [] }
  last = children.size - 1
  earlier = pairs_among(children[..last], edition)
  at = edition.children.find_last_where(other => other.id == children[last].id) else return earlier
  earlier + [Pair { original: children[last], edition: edition.children[at] }]
}

// Where no width has changed, boxes that are in their places are in order too, in each row.
pub proof fn same_widths_keep_order(parent: Pair, children: [Pair], is_kept: Bool) {
  claim if box_rules.has_same_widths(parent, children) {
    every a, first in children {
      every b, second in children {
        if box_rules.have_swapped(parent, first, second, is_kept) {
          not box_rules.is_placed(parent, children, a, is_kept)
            or not box_rules.is_placed(parent, children, b, is_kept)
        }
      }
    }
  }
}

// A marked group that's moved as a whole, with nothing changed inside it, has no mistake inside.
pub proof fn a_marked_group_may_be_moved_whole(group: Element, moved: Element, outer: Context) {
  require moved == Element { ..group, x: moved.x }
  require is_plain(group), not outer.is_reflected, not outer.is_backwards
  claim if group.keeps_direction or outer.keeps_direction { is_faultless(group, moved, outer) }

  if not group.keeps_direction and not outer.keeps_direction { return }
  context = inside(outer, group, moved)
  prove every child in group.children { is_faultless(child, child, context) } by {
    a_marked_group_may_be_moved_whole(child, child, context)
  }

  (parent, children) = (Pair { original: group, edition: moved }, pairs_of(group, moved))
  screen_lemmas.unmoved_boxes_are_right(parent, children)
}

// A marked group that's flipped, with nothing else changed, never passes, whatever is in it.
pub proof fn a_marked_group_may_not_be_flipped(group: Element, shown: Element, outer: Context) {
  require layout.is_shown_as(Element { ..group, is_flipped: true }, shown, false)
  require is_plain(group), not outer.is_reflected, not outer.is_backwards
  claim if group.keeps_direction or outer.keeps_direction { not is_right(group, shown, outer) }

  if not group.keeps_direction and not outer.keeps_direction { return }
  last = group.children.size - 1
  if last < 0 { return }
  screen_lemmas.a_reflection_shows(
    group.children[last],
    shown.children[last],
    inside(outer, group, shown),
  )
}

// Nothing in the box is flipped, and siblings have different ids.
pub spec fn is_plain(box: Element) -> Bool {
  not box.is_flipped
    and box.children.all_distinct(child => child.id)
    and every child in box.children { is_plain(child) }
}
