// Finds what the original says that each of a parent's children is attached to.
import graph
import ./layout { Anchor, Pair }
import ./wrap { Seat }

pub type Tie =
  | loose  // nothing, so README.md's list gives its places
  | anchored(anchor: Anchor, targets: List<Int>)  // with the position of each sibling that it names
  | lost  // it names a sibling that's missing, so the list gives its places too
  | wrapped(Seat)

pub fn find(parent: Pair, children: [Pair]) -> List<Tie> {
  var found = find_anchors(children)
  gap = parent.original.wrap_gap else return found
  for index, seat in wrap.seats(children, gap) {
    if seat is some(taken) { found[index] = :wrapped(taken) }
  }

  found
}

fn find_anchors(children: [Pair]) -> List<Tie> {
  if children.all(child => child.original.anchor is none) {
    return List.filled(children.size, Tie.loose)
  }

  var index_by_id = Map<Str, Int>()
  for index, child in children { index_by_id[child.original.id] = index }

  List.filled_by(children.size, index => {
    anchor = children[index].original.anchor else return Tie.loose
    var targets = List<Int>()
    for id in anchor.to {
      target = index_by_id.get(id) else return Tie.lost
      targets.push(target)
    }

    Tie.anchored(anchor, targets)
  })
}

// The siblings that give the box its place.
pub fn Tie.targets(self) -> [Int] {
  if self is :anchored(_, targets) { targets } else { [] }
}

pub fn Tie.seat(self) -> Seat {
  :wrapped(seat) = self else panic("only a wrapped box has a seat")
  seat
}

// Returns the boxes that name a sibling or are named, each after all those that it names.
pub fn targets_first(ties: [Tie]) -> List<u32> {
  var followers = List<Int>()
  for index, tie in ties {
    if not tie.targets().is_empty() { followers.push(index) }
  }

  if followers.is_empty() { return [] }

  graph.Graph.of(ties, (edges, tie) => edges.add_all(tie.targets())).postorder(followers)
}
