// Decides which misplaced boxes have only followed a sibling that's out of place.
import graph { Graph }
import ./layout { Pair }

// `excusers` has, for each child, the siblings whose mistakes could have moved it. Returns whether
// each is excused. Where boxes would only excuse each other, one of them isn't: the one with no
// anchor that's leftmost in the original.
pub fn settle(children: [Pair], excusers: [List<Int>]) -> List<Bool> {
  require excusers.size == children.size

  var is_excused = excusers.map(siblings => not siblings.is_empty())
  if not is_excused.has(true) { return is_excused }

  suspects = Set.of(excusers.flat_map(siblings => siblings)).keys().sorted_by(index => {
    box = children[index].original
    (box.anchor is not none, box.x, box.id[..])
  })

  // The first pass keeps the first of each ring, and the second drops any that a later one excuses.
  moves = Graph.of_lists(excusers).reversed()
  for index in unreached(moves, unreached(moves, suspects).reversed()) { is_excused[index] = false }
  is_excused
}

// Returns those of the nodes that no earlier one leads to.
fn unreached(edges: Graph, nodes: [Int]) -> List<Int> {
  var is_reached = List.filled(edges.node_count, false), found = List<Int>()
  for node in nodes {
    if is_reached[node] { continue }
    found.push(node)
    _ = edges.mark_reached(edit is_reached, [node], (_, _) => true)
  }

  found
}
