// Finds siblings that have changed order in their row or their wrap, and decides which of them to
// blame.
import ./box_rules
import ./direction { Direction }
import ./excuses
import ./layout { Pair }
import ./pixels { is_at, whole }
import ./readings { Family }
import ./rows { Extent }
import ./ties { Tie }

pub type Standing =
  | in_order
  // it's to blame, and `over` is a sibling that it passed
  | jumped(over: Int, belongs_before: Bool)
  | displaced(by: Int, belongs_before: Bool)  // it's out of order because of a sibling

pub spec fn has_misplaced_in_each_swap(
  family: Family,
  direction: Direction,
  is_misplaced: [Bool],
) -> Bool {
  (parent, children) = (family.parent, family.children)
  is_kept = direction == :left_to_right
  is_misplaced.size == children.size and every a in 0..children.size {
    every b in 0..children.size {
      if box_rules.have_changed_order(parent, children, family.ties, a, b, is_kept) {
        is_misplaced[a] or is_misplaced[b]
      }
    }
  }
}

// No box flows in a wrap, or else at most one is out of place.
pub spec fn has_one_suspect_in_a_wrap(family: Family, is_misplaced: [Bool]) -> Bool {
  (every tie in family.ties { tie is not :wrapped(_) }) or every a, first in is_misplaced {
    every b, second in is_misplaced { a == b or not (first and second) }
  }
}

// A box that's in its place isn't blamed, and one that isn't is only excused by another such box.
pub spec fn blames_the_misplaced(standings: [Standing], is_misplaced: [Bool]) -> Bool {
  is_misplaced.size == standings.size and every index, standing in standings {
    match standing {
      :in_order => true
      :jumped(_, _) => is_misplaced[index]
      :displaced(_, _) => not is_misplaced[index]
        or any other in 0..standings.size { other != index and is_misplaced[other] }
    }
  }
}

// Of two boxes that have changed order, the one to blame is the one that's out of place. If that
// doesn't decide, it's the one that passed more siblings, and then the one that should come first.
// Between a wrap's lines a box can move and keep its distance, so the siblings passed count first.
pub fn standings(family: Family, direction: Direction, is_misplaced: [Bool]) -> List<Standing> {
  require is_misplaced.size == family.children.size
  claim result.size == family.children.size
  spec is_plain = has_misplaced_in_each_swap(family, direction, is_misplaced)
    and has_one_suspect_in_a_wrap(family, is_misplaced)
  claim if is_plain { blames_the_misplaced(result, is_misplaced) }

  // A box is only excused if another is blamed.
  claim if any standing in result { standing is :displaced(_, _) } {
    any standing in result { standing is :jumped(_, _) }
  }

  var passed = List.filled(family.children.size, 0)
  each_swap(family, direction, (first, second) => {
    invariant if is_plain and any tie in family.ties { tie is :wrapped(_) } {
      every suspect, count in passed {
        if is_misplaced[suspect] {
          every other in passed { other <= count }
        }
      }
    }

    passed[first] += 1
    passed[second] += 1
  })

  var decided = List.filled(family.children.size, Standing.in_order)
  each_swap(family, direction, (first, second) => {
    invariant decided.size == family.children.size and are_displaced_by_suspects(decided)
    invariant if is_plain {
      blames_the_misplaced(decided, is_misplaced) and every standing in decided {
        if standing is :displaced(by, _) { is_misplaced[by] }
      }
    }

    prove box_rules.have_changed_order(
      family.parent,
      family.children,
      family.ties,
      first,
      second,
      direction == :left_to_right,
    )
    blames_first = if are_on_two_lines(family, first, second) {
      (passed[first], is_misplaced[first]) >= (passed[second], is_misplaced[second])
    } else {
      (is_misplaced[first], passed[first]) >= (is_misplaced[second], passed[second])
    }

    (blamed, other) = if blames_first { (first, second) } else { (second, first) }
    if decided[blamed] is :in_order { decided[blamed] = :jumped(other, blames_first) }
    if decided[other] is :displaced(by, _)
        and outranks(by, blamed, family.children, is_misplaced, passed) {
      return
    }

    decided[other] = :displaced(blamed, not blames_first)
  })

  break_circles(family.children, decided)
}

// Whether both boxes flow in a wrap, and either edition has them on different lines.
fn are_on_two_lines(family: Family, first: Int, second: Int) -> Bool {
  family.ties[first] is :wrapped(a)
    and family.ties[second] is :wrapped(b)
    and (a.original_line != b.original_line or a.line != b.line)
}

// Returns the rank of the first box of a wrap that has changed order with one on another line. Any
// box from there on may have been pushed along.
pub fn first_crossing(family: Family, decided: [Standing]) -> Int? {
  claim if result is not none {
    any standing in decided { standing is not :in_order }
  }

  var ranks = List<Int>()
  for index, standing in decided {
    if standing is :jumped(other, _) | :displaced(other, _)
        and are_on_two_lines(family, index, other) {
      ranks.push(family.ties[index].seat().rank)
    }
  }

  ranks.min()
}

// Whether, apart from the boxes that have jumped, some neighbors on a wrap's lines follow each
// other in this direction, and none do in the other.
pub fn flows_in(family: Family, decided: [Standing], direction: Direction) -> Bool {
  extents = extents_of(family, direction)
  var has_neighbors = false
  for index, tie in family.ties {
    :wrapped(seat) = tie else continue
    previous = seat.previous else continue
    has_jumped = [previous, index].any(at => {
      decided[at] is :jumped(over, _) and are_on_two_lines(family, at, over)
    })

    if has_jumped { continue }
    if extents[index].is_before(extents[previous]) { return false }
    if extents[previous].is_before(extents[index]) { has_neighbors = true }
  }

  has_neighbors
}

fn extents_of(family: Family, direction: Direction) -> List<Extent> {
  family.children.map(child => {
    Extent.of(direction.start_of(child.edition, family.parent.edition), child.edition.width)
  })
}

// An anchored box that's beside several lines can be after a wrapped box and before an earlier one,
// so blame can go round in a circle.
fn break_circles(children: [Pair], decided: [Standing]) -> List<Standing> {
  require decided.size == children.size
  claim result.size == children.size
  claim every index, standing in result {
    standing == decided[index]
      or (standing is :jumped(_, _)
        and any other in decided { other is :displaced(by, _) and by == index })
  }

  claim if are_displaced_by_suspects(decided)
      and any standing in result { standing is :displaced(_, _) } {
    any standing in result { standing is :jumped(_, _) }
  }

  excusers = decided.map(standing => if standing is :displaced(by, _) {
    List.filled(1, by)
  } else {
    List<Int>()
  })

  is_excused = excuses.settle(children, excusers)
  List.filled_by(children.size, index => match decided[index] {
    :displaced(by, belongs_before) if not is_excused[index] => Standing.jumped(by, belongs_before)
    else => decided[index]
  })
}

spec fn are_displaced_by_suspects(standings: [Standing]) -> Bool {
  every standing in standings {
    if standing is :displaced(by, _) { 0 <= by < standings.size and standings[by] is not :in_order }
  }
}

// Which of two boxes is the better excuse for a third. Ids settle a tie, so that the order of an
// export's children doesn't matter.
fn outranks(a: Int, b: Int, children: [Pair], is_misplaced: [Bool], passed: [Int]) -> Bool {
  (is_misplaced[a], passed[a], children[a].original.id[..])
    > (is_misplaced[b], passed[b], children[b].original.id[..])
}

// Calls `visit` with every two children whose order in the edition isn't the original's.
fn each_swap(family: Family, direction: Direction, visit: fn(Int, Int)) {
  children = family.children
  ties = family.ties
  extents = extents_of(family, direction)
  rows.each_two_in_order(children, (first, second) => {
    if not extents[second].is_before(extents[first]) { return }
    if have_stayed(family, first, second, direction) { return }
    if ties[first] is :wrapped(_) and ties[second] is :wrapped(_) { return }
    if not rows.share_a_row(children[first].edition, children[second].edition) { return }

    spec is_kept = direction == :left_to_right
    prove box_rules.is_ahead(
      children[second].edition,
      children[first].edition,
      family.parent.edition,
      is_kept,
    )
    prove box_rules.are_level(children[first].original, children[second].original)
    prove box_rules.are_level(children[second].edition, children[first].edition)
    prove box_rules.have_swapped(family.parent, children[first], children[second], is_kept)
    visit(first, second)
  })

  if family.parent.original.wrap_gap is none { return }
  each_swap_in_wrap(ties, extents, (first, second) => {
    is_one_line = ties[first].seat().line == ties[second].seat().line
    if not (is_one_line and have_stayed(family, first, second, direction)) { visit(first, second) }
  })
}

// Two boxes that start close together can round in either order, though each is at its old place.
fn have_stayed(family: Family, first: Int, second: Int, direction: Direction) -> Bool {
  claim result == box_rules.have_stayed(
    family.parent,
    family.children[first],
    family.children[second],
    direction == :left_to_right,
  )

  (a, b) = (family.children[first], family.children[second])
  whole(a.original.x) <= whole(b.original.x)
    and is_at(direction.start_of(a.edition, family.parent.edition), a.original.x)
    and is_at(direction.start_of(b.edition, family.parent.edition), b.original.x)
}

// Each box is only compared with the earlier ones that are on its line or below it, which keeps
// this quick for a long wrap.
fn each_swap_in_wrap(ties: [Tie], extents: [Extent], visit: fn(Int, Int)) {
  var flowing = List<Int>(), earlier = List<Int>()  // the second is from the top down
  for index, tie in ties {
    if tie is :wrapped(_) { flowing.push(index) }
  }

  for second in flowing.sorted_by(index => ties[index].seat().rank) {
    (line, rank) = (ties[second].seat().line, ties[second].seat().rank)
    above = earlier.partition_point(index => ties[index].seat().line < line)
    for first in earlier[above..].sorted_by(index => ties[index].seat().rank) {
      other = ties[first].seat()
      is_ahead =
        line < other.line or (line == other.line and extents[second].is_before(extents[first]))
      if is_ahead and other.rank < rank { visit(first, second) }
    }

    earlier.insert(earlier.partition_point(index => ties[index].seat().line <= line), second)
  }
}
