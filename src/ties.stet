// Finds what the original says that each of a parent's children is attached to.
import graph
import ./layout { Anchor, Pair }
import ./lone_boxes { LoneBoxes }
import ./optional_lines { OptionalLines }
import ./wrap { Lines, Seat }

pub type Tie =
  | loose  // nothing, so README.md's list gives its places
  | anchored(anchor: Anchor, targets: List<Int>)  // with the position of each sibling that it names
  | names_missing  // its anchor names a missing sibling, so the list gives its places too
  // the same, but the lone siblings that it names are all optional, and these are the others
  | names_optional(others: List<Int>)
  | wrapped(Seat)

// Returns each child's tie, and how far a wrap's optional boxes push those that flow.
pub fn find(parent: Pair, children: [Pair], lone: LoneBoxes) -> (List<Tie>, OptionalLines) {
  claim result.0.size == children.size
  claim every index, tie in result.0 { follows_anchor(tie, index, children) }

  // In a wrap, each box that has no anchor flows, and elsewhere none does.
  claim every index, tie in result.0 {
    (tie is :wrapped(_))
      == (parent.original.wrap_gap is not none and children[index].original.anchor is none)
  }

  claim if wrap.has_same_levels(children, lone) {
    every a, first in result.0 {
      every b, second in result.0 {
        if first is :wrapped(one) and second is :wrapped(other) {
          wrap.is_read_first(one, other, children[a].original.x, children[b].original.x)
        }
      }
    }
  }

  found = find_anchors(children, lone)
  gap = parent.original.wrap_gap else return (found, OptionalLines.new())
  lines = Lines.of(children, lone, gap)
  ties = List.filled_by(children.size, index => if lines.seats[index] is some(seat) {
    Tie.wrapped(seat)
  } else {
    found[index]
  })

  (ties, OptionalLines.of(parent, lone, lines, gap))
}

// The tie has the box's own anchor, and each sibling that it names, unless one of those is missing.
pub spec fn follows_anchor(tie: Tie, index: Int, children: [Pair]) -> Bool {
  child = children.get(index) else return false
  match tie {
    :loose | :wrapped(_) => child.original.anchor is none
    :names_missing => names_an_absent_box(child, children)
    :names_optional(others) => names_an_absent_box(child, children)
      and child.original.anchor is some(anchor)
      and every other in others {
        0 <= other < children.size and other != index and anchor.to.has(children[other].original.id)
      }
    :anchored(anchor, targets) => child.original.anchor == anchor
      and targets.size == anchor.to.size
      and every at, target in targets {
        0 <= target < children.size
          and target != index
          and children[target].original.id == anchor.to[at]
      }
  }
}

pub spec fn names_an_absent_box(child: Pair, children: [Pair]) -> Bool {
  child.original.anchor is some(anchor) and any id in anchor.to {
    every other in children { other.original.id != id }
  }
}

fn find_anchors(children: [Pair], lone: LoneBoxes) -> List<Tie> {
  claim result.size == children.size
  claim every index, tie in result {
    follows_anchor(tie, index, children) and tie is not :wrapped(_)
  }

  if children.all(child => child.original.anchor is none) {
    return List.filled(children.size, Tie.loose)
  }

  var index_by_id = Map<Str, Int>()
  for index, child in children {
    invariant every id, at in index_by_id { 0 <= at < index and children[at].original.id == id }
    invariant every done in 0..index { index_by_id.has(children[done].original.id) }

    index_by_id[child.original.id] = index
  }

  var optional_ids = Set<Str>()
  for box in lone.in_original {
    if box.is_optional { optional_ids.add(box.id) }
  }

  List.filled_by(children.size, index => tie_of(index, children, index_by_id, optional_ids))
}

fn tie_of(
  index: Size,
  children: [Pair],
  index_by_id: Map<Str, Int>,
  optional_ids: Set<Str>,
) -> Tie {
  claim result is not :wrapped(_)
  claim if (every id, at in index_by_id {
    0 <= at < children.size and children[at].original.id == id
  }) and every child in children { index_by_id.has(child.original.id) } {
    follows_anchor(result, index, children)
  }

  anchor = children[index].original.anchor else return :loose
  var targets = List<Int>()
  for done, id in anchor.to {
    invariant if targets.size == done {
      every at, target in targets { index_by_id.get(anchor.to[at]) == target }
    }

    target = index_by_id.get(id) else {
      if optional_ids.has(id) { continue }
      return :names_missing
    }

    if target == index { panic("an export whose anchor names its own box is refused") }
    targets.push(target)
  }

  if targets.size < anchor.to.size { :names_optional(targets) } else { :anchored(anchor, targets) }
}

// The siblings that give the box its place.
pub fn Tie.targets(self) -> [Int] {
  if self is :anchored(_, targets) { targets } else { [] }
}

pub fn Tie.seat(self) -> Seat {
  :wrapped(seat) = self else panic("only a wrapped box has a seat")
  seat
}

// Returns the boxes that name a sibling or are named, each after all those that it names.
pub fn targets_first(ties: [Tie]) -> List<u32> {
  var followers = List<Int>()
  for index, tie in ties {
    if not tie.targets().is_empty() { followers.push(index) }
  }

  if followers.is_empty() { return [] }

  graph.Graph.of(ties, (edges, tie) => edges.add_all(tie.targets())).postorder(followers)
}
