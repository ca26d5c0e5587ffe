// A k-d tree, so that matching two large faces doesn't compare every pair of points.
import vectors { Axis }
import ./geometry { Vector }

// The middle node of any range splits it: along its axis, nothing before it is greater, and nothing
// after it is less.
pub type Tree { nodes: List<Node> }

type Node { index: Size, position: Vector, axis: Axis = 0 }

pub fn Tree.new(positions: [Vector]) -> Tree {
  var nodes = List.filled_by(positions.size, index => Node { index, position: positions[index] })
  arrange(edit nodes[..])
  Tree { nodes }
}

fn arrange(edit nodes: [Node]) {
  if nodes.size <= 1 { return }

  // Faces are often flat, so taking the axes in turn would waste a third of the splits.
  var low = nodes[0].position, high = nodes[0].position
  for node in nodes {
    low = low.min(node.position)
    high = high.max(node.position)
  }

  axis = (high - low).dominant_axis()
  nodes.sort_by(node => node.position.component(axis))
  middle = nodes.size / 2
  nodes[middle].axis = axis
  arrange(edit nodes[..middle])
  arrange(edit nodes[middle + 1..])
}

// Returns the indexes of the positions that are no farther than `radius` from `target`, in order.
pub fn Tree.within(self, target: Vector, radius: F64) -> List<Size> {
  var found = List<Size>()
  search(@nodes, target, radius, edit found)
  found.sort()
  found
}

fn search(nodes: [Node], target: Vector, radius: F64, edit found: List<Size>) {
  if nodes.is_empty() { return }

  middle = nodes.size / 2
  node = nodes[middle]
  if geometry.distance(target, node.position) <= radius { found.push(node.index) }

  offset = target.component(node.axis) - node.position.component(node.axis)
  if offset <= radius { search(nodes[..middle], target, radius, edit found) }
  if offset >= -radius { search(nodes[middle + 1..], target, radius, edit found) }
}
