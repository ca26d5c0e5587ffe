// A k-d tree, so that matching two large faces doesn't compare every pair of points.
import vectors { Axis }
import ./geometry { Vector }

pub type Tree { nodes: List<Node>, pub readonly positions: ProofOnly<List<Vector>> }
  claim are_from(@nodes, @positions)
  claim every index in 0..@positions.size { has_index(@nodes, index) }
  claim is_arranged(@nodes)

type Node { index: Size, position: Vector, axis: Axis = 0 }

spec fn are_from(nodes: [Node], positions: [Vector]) -> Bool {
  every node in nodes {
    node.index < positions.size
      and identical(node.position, positions[node.index])
      and node.position.is_finite()
  }
}

spec fn has_index(nodes: [Node], index: Int) -> Bool {
  any node in nodes { node.index == index }
}

// The middle node of any range splits it: along its axis, nothing before it is greater, and nothing
// after it is less.
spec fn is_arranged(nodes: [Node]) -> Bool {
  if nodes.size <= 1 { return true }

  middle = nodes.size / 2
  axis = nodes[middle].axis
  split = nodes[middle].position.component(axis)
  (every node in nodes[..middle] { node.position.component(axis) <= split })
    and (every node in nodes[middle + 1..] { node.position.component(axis) >= split })
    and is_arranged(nodes[..middle])
    and is_arranged(nodes[middle + 1..])
}

pub fn Tree.new(positions: [Vector]) -> Tree {
  proved require every position in positions { position.is_finite() }
  claim identical(result.positions, positions)

  var nodes = List.filled_by(positions.size, index => Node { index, position: positions[index] })
  arrange(edit nodes[..])
  Tree { nodes, positions: proof_only(positions) }
}

fn arrange(edit nodes: [Node]) {
  proved require every node in nodes { node.position.is_finite() }
  claim every node in nodes {
    any given in old nodes {
      given.index == node.index and identical(given.position, node.position)
    }
  }

  claim every given in old nodes { has_index(nodes, given.index) }
  claim is_arranged(nodes)

  if nodes.size <= 1 { return }

  // Faces are often flat, so taking the axes in turn would waste a third of the splits.
  var low = nodes[0].position, high = nodes[0].position
  for node in nodes {
    low = low.min(node.position)
    high = high.max(node.position)
  }

  axis = (high - low).dominant_axis()
  nodes.sort_by(node => node.position.component(axis))
  middle = nodes.size / 2
  nodes[middle].axis = axis

  // The sort splits the range, and arranging a half only moves nodes within that half.
  spec sorted = nodes
  spec split = nodes[middle].position.component(axis)
  prove every node in nodes { node.position.is_finite() }
  prove every node in nodes[..middle] { node.position.component(axis) <= split }
  prove every node in nodes[middle + 1..] { node.position.component(axis) >= split }
  arrange(edit nodes[..middle])
  arrange(edit nodes[middle + 1..])

  // The lower half is still on its own side of the split.
  prove every node in nodes[..middle] { node.position.component(axis) <= split }

  // So is the upper half.
  prove every node in nodes[middle + 1..] { node.position.component(axis) >= split }
  proof halves_keep_indexes(sorted, nodes, middle)
}

// Returns the indexes of the positions that are no farther than `radius` from `target`, in order.
pub fn Tree.within(self, target: Vector, radius: F64) -> List<Size> {
  proved require target.is_finite()
  claim every index in result {
    index < @positions.size and geometry.distance(target, @positions[index]) <= radius
  }

  claim every index, position in @positions {
    if geometry.coincide(target, position, radius) { result.has(index) }
  }

  var found = List<Size>()
  search(@nodes, target, radius, edit found)
  found.sort()
  found
}

fn search(nodes: [Node], target: Vector, radius: F64, edit found: List<Size>) {
  proved require target.is_finite() and every node in nodes { node.position.is_finite() }
  proved require is_arranged(nodes)
  claim every index in old found { found.has(index) }
  claim every index in found {
    (old found).has(index) or any node in nodes {
      node.index == index and geometry.distance(target, node.position) <= radius
    }
  }

  claim every node in nodes {
    if geometry.coincide(target, node.position, radius) { found.has(node.index) }
  }

  if nodes.is_empty() { return }

  middle = nodes.size / 2
  node = nodes[middle]
  if geometry.distance(target, node.position) <= radius { found.push(node.index) }

  offset = target.component(node.axis) - node.position.component(node.axis)

  // Along the axis, a half that's skipped is at least as far from the target as this node is.
  spec from = target.component(node.axis)
  prove every other in nodes[..middle] { offset <= from - other.position.component(node.axis) } by {
    rounding_keeps_order(
      from,
      other.position.component(node.axis),
      node.position.component(node.axis),
    )
  }

  prove every other in nodes[middle + 1..] {
    from - other.position.component(node.axis) <= offset
  } by {
    rounding_keeps_order(
      from,
      node.position.component(node.axis),
      other.position.component(node.axis),
    )
  }

  if offset <= radius { search(nodes[..middle], target, radius, edit found) }
  if offset >= -radius { search(nodes[middle + 1..], target, radius, edit found) }
}

proof fn rounding_keeps_order(from: F64, low: F64, high: F64) {
  require from.is_finite(), low.is_finite(), high.is_finite(), low <= high
  claim from - high <= from - low
}

proof fn halves_keep_indexes(before: [Node], after: [Node], middle: Int) {
  require before.size == after.size, 0 <= middle < after.size
  require before[middle].index == after[middle].index
  require every node in before[..middle] { has_index(after[..middle], node.index) }
  require every node in before[middle + 1..] { has_index(after[middle + 1..], node.index) }
  claim every node in before { has_index(after, node.index) }
}
