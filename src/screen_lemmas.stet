// Steps that help the prover with the terms in screen_rules.stet. None of them is a rule.
import ./box_rules
import ./context { Context }
import ./layout { Element, Pair }
import ./screen_rules {
  has_right_parts, inside, is_faultless, is_only_misplaced, is_plain, is_right, pairs_of,
  path_below,
}
import ./siblings { Verdict }

// A box is right if its own parts are, and each child is in its place and is right.
pub proof fn leave_right(parent: Pair, children: [Pair], outer: Context) {
  require identical(children, pairs_of(parent.original, parent.edition))

  spec context = inside(outer, parent.original, parent.edition)
  claim if has_right_parts(parent.original, parent.edition, context)
      and every index, child in children {
        box_rules.is_placed(parent, children, index, context.keeps_direction)
          and is_right(child.original, child.edition, context)
      } {
    is_right(parent.original, parent.edition, outer)
  }
}

// What `is_faultless` says of a box's children, and of the one at `index`.
pub proof fn enter_faultless(parent: Pair, children: [Pair], outer: Context, index: Int) {
  require 0 <= index < children.size
  require identical(children, pairs_of(parent.original, parent.edition))

  spec context = inside(outer, parent.original, parent.edition)
  claim if is_faultless(parent.original, parent.edition, outer) {
    box_rules.are_in_order(parent, children, context.keeps_direction)
      and box_rules.are_placed(parent, children, context.keeps_direction)
      and box_rules.is_placed(parent, children, index, context.keeps_direction)
      and is_faultless(children[index].original, children[index].edition, context)
  }
}

// The verdict blames the child that the route ends at, if it ends at one, and finds nothing else.
pub spec fn fits_route(verdict: Verdict, route: [Int]) -> Bool {
  verdict.reversal is none and every index, placement in verdict.placements {
    if route.size == 1 and route[0] == index {
      placement is some(fault) and not fault.is_knock_on
    } else {
      placement is none
    }
  }
}

// What `is_only_misplaced` says of the box where the route begins.
pub proof fn begin_route(route: [Int], parent: Pair, children: [Pair], outer: Context) {
  spec context = inside(outer, parent.original, parent.edition)

  require is_only_misplaced(route, parent.original, parent.edition, outer)
  require identical(children, pairs_of(parent.original, parent.edition))

  claim 0 <= route[0] < children.size and has_right_parts(parent.original, parent.edition, context)
  claim box_rules.are_placed_except(parent, children, context.keeps_direction, route[0])
  claim box_rules.are_in_order(parent, children, context.keeps_direction)
}

// What it says of one of that box's children.
pub proof fn follow_route(
  route: [Int],
  parent: Pair,
  children: [Pair],
  outer: Context,
  index: Int,
  path: [u8],
) {
  require is_only_misplaced(route, parent.original, parent.edition, outer)
  require identical(children, pairs_of(parent.original, parent.edition)), 0 <= index < children.size

  spec context = inside(outer, parent.original, parent.edition)
  spec child = children[index]
  claim box_rules.are_placed_except(parent, children, context.keeps_direction, route[0])
  claim box_rules.is_placed(parent, children, index, context.keeps_direction)
    == (index != route[0] or route.size > 1)
  claim if index == route[0] and route.size > 1 {
    is_only_misplaced(route[1..], child.original, child.edition, context)
  } else {
    is_faultless(child.original, child.edition, context)
  }

  claim if index == route[0] {
    path + path_below(parent.original, parent.edition, route)
      == path
        + "/".bytes
        + child.original.id.bytes
        + path_below(child.original, child.edition, route[1..])
  }
}

// Children that are just as in the original are in place and in order, from the left.
pub proof fn unmoved_boxes_are_right(parent: Pair, children: [Pair]) {
  require parent.edition.width == parent.original.width, box_rules.has_same_children(parent)
  require every child in children { child.edition == child.original }
  claim box_rules.are_placed(parent, children, true)
  claim box_rules.are_in_order(parent, children, true)
}

// Whatever is innermost in a reflected group gives the reflection away.
pub proof fn a_reflection_shows(box: Element, shown: Element, outer: Context) {
  require is_plain(box), layout.is_shown_as(box, shown, true)
  require outer.keeps_direction, outer.is_reflected, outer.is_backwards
  claim not is_right(box, shown, outer)

  last = box.children.size - 1
  if last < 0 { return }
  a_reflection_shows(box.children[last], shown.children[last], inside(outer, box, shown))
}
