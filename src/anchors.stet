// Works out the one place of an anchored box. All distances are from the parent's leading edge.
import ./layout { Anchor, Pair, Point }
import ./pixels
import ./placement { Interior }
import ./tied_places

// How far each end of what a box is anchored to has moved in the edition.
pub data Target { start_shift: Int, end_shift: Int }

pub fn Target.of_parent(interior: Interior) -> Target {
  Target { start_shift: interior.start_shift, end_shift: interior.end_shift }
}

// The one target that spans these siblings, if the edition has them at these starts.
pub fn Target.of_siblings(targets: [Int], children: [Pair], starts: [Int]) -> Target {
  require 0 < targets.size == starts.size

  start = least(targets.map(at => children[at].original.x))
  end = greatest(targets.map(at => children[at].original.x + children[at].original.width))
  ends = List.filled_by(starts.size, at => starts[at] + children[targets[at]].edition.width)
  Target { start_shift: least(starts) - start, end_shift: greatest(ends) - end }
}

// The box moves with its target's point, less what its own growth adds before its own point. If a
// center puts it between two pixels, this returns both.
pub fn places(child: Pair, anchor: Anchor, target: Target) -> List<Int> {
  // `Pair.growth` drops a change that's only noise. But named siblings are measured with theirs, so
  // this box has to be too, or two ends that are anchored together wouldn't quite meet.
  growth = child.exact_growth()
  twice_moved =
    twice(anchor.at, target.start_shift, target.end_shift) - twice(anchor.edge, 0, growth)
  start = child.original.x + twice_moved.floor_div(2)
  if anchor.edge == :center or anchor.at == :center { pixels.snapped(start) } else { [start] }
}

// Doubled, so that a center is a whole number.
fn twice(point: Point, start: Int, end: Int) -> Int {
  match point {
    :start => 2 * start
    :center => start + end
    :end => 2 * end
  }
}

fn least(distances: [Int]) -> Int {
  claim result == tied_places.least(distances)

  distances.min() else panic("a span has a box")
}

fn greatest(distances: [Int]) -> Int {
  claim result == tied_places.greatest(distances)

  distances.max() else panic("a span has a box")
}
