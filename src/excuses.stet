// Decides which misplaced boxes have only followed a sibling that's out of place.
import graph { Graph }
import ./layout { Pair }

// `excusers` has, for each child, the siblings whose mistakes could have moved it. Returns whether
// each is excused. Where boxes would only excuse each other, one of them isn't: the one with no
// anchor that's leftmost in the original.
pub fn settle(children: [Pair], excusers: [List<Int>]) -> List<Bool> {
  require excusers.size == children.size
  claim result.size == children.size

  // A box is excused if it has an excuse, unless it's an excuse itself.
  claim every index, siblings in excusers {
    if siblings.is_empty() {
      not result[index]
    } else {
      result[index] or any others in excusers { others.has(index) }
    }
  }

  // Excuses always lead back to a box that has none.
  claim if any siblings in excusers { not siblings.is_empty() } {
    any siblings in excusers {
      any sibling in siblings { result.get(sibling) == false }
    }
  }

  var is_excused = excusers.map(siblings => not siblings.is_empty())
  if not is_excused.has(true) { return is_excused }

  suspects = Set.of(excusers.flat_map(siblings => siblings)).keys().sorted_by(index => {
    box = children[index].original
    (box.anchor is not none, box.x, box.id[..])
  })

  // The first pass keeps the first of each ring, and the second drops any that a later one excuses.
  moves = Graph.of_lists(excusers).reversed()
  prove every suspect in suspects {
    any others in excusers { others.has(suspect) }
  }

  origins = unreached(moves, unreached(moves, suspects).reversed())
  prove every origin in origins { suspects.has(origin) }
  for origin in origins { is_excused[origin] = false }

  prove is_excused.get(origins[0]) == false
  is_excused
}

// Returns those of the nodes that no earlier one leads to.
fn unreached(edges: Graph, nodes: [Int]) -> List<Int> {
  claim result.is_empty() == nodes.is_empty()
  claim every node in result { nodes.has(node) }

  var is_reached = List.filled(edges.node_count, false), found = List<Int>()
  for done, node in nodes {
    invariant done > 0 or every flag in is_reached { not flag }

    if is_reached[node] { continue }
    found.push(node)
    _ = edges.mark_reached(edit is_reached, [node], (_, _) => true)
  }

  found
}
