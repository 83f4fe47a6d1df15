// Works out the one place of an anchored box. All distances are from the parent's leading edge.
import ./layout { Anchor, Pair, Point }
import ./placement { Room }
import ./tied_places

// The box moves with its target's point, less what its own growth adds before its own point. If a
// center puts it between two pixels, this returns both.
pub fn places(child: Pair, anchor: Anchor, target: Room) -> List<Int> {
  growth = child.edition.width - child.original.width
  twice_moved =
    twice(anchor.at, target.start_shift, target.end_shift) - twice(anchor.edge, 0, growth)
  start = child.original.x + twice_moved.floor_div(2)
  if anchor.edge == :center or anchor.at == :center { placement.snapped(start) } else { [start] }
}

// Doubled, so that a center is a whole number.
fn twice(point: Point, start: Int, end: Int) -> Int {
  match point {
    :start => 2 * start
    :center => start + end
    :end => 2 * end
  }
}

// The one target that spans these siblings, if the edition has them at these starts.
pub fn span_of(targets: [Int], children: [Pair], starts: [Int]) -> Room {
  require 0 < targets.size == starts.size

  start = least(targets.map(at => children[at].original.x))
  end = greatest(targets.map(at => children[at].original.x + children[at].original.width))
  ends = List.filled_by(starts.size, at => starts[at] + children[targets[at]].edition.width)
  Room { start, end, start_shift: least(starts) - start, end_shift: greatest(ends) - end }
}

fn least(distances: [Int]) -> Int {
  claim result == tied_places.least(distances)

  distances.min() else panic("a span has a box")
}

fn greatest(distances: [Int]) -> Int {
  claim result == tied_places.greatest(distances)

  distances.max() else panic("a span has a box")
}
