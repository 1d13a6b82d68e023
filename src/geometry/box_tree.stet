// Finds the boxes that meet a given one, without looking at all of them.
import ./plane { Bounds }

const leaf_size = 8
const branches = 4

data Entry { bounds: Bounds, id: Int }

// A node covers the entries from `start` up to `end`. Its descendants follow it, up to `next`.
data Node { bounds: Bounds, start: Int, end: Int, next: Int }

pub type BoxTree { entries: List<Entry>, nodes: List<Node> }

// A box's id is its position in `boxes`.
pub fn BoxTree.new(boxes: [Bounds]) -> BoxTree {
  entries = List.filled_by(boxes.size, id => Entry { bounds: boxes[id], id })
  var tree = BoxTree { entries, nodes: [] }
  if not boxes.is_empty() { tree.add_node(0, boxes.size) }
  tree
}

fn BoxTree.add_node(edit self, start: Int, end: Int) {
  var bounds = @entries[start].bounds
  for entry in @entries[start..end] { bounds = bounds.union(entry.bounds) }
  at = @nodes.size
  @nodes.push(Node { bounds, start, end, next: at + 1 })
  size = end - start
  if size <= leaf_size { return }

  sort_along_spread(edit @entries[start..end])
  for branch in 0..branches {
    @add_node(start + size * branch / branches, start + size * (branch + 1) / branches)
  }

  @nodes[at].next = @nodes.size
}

// Sorts by the axis on which the boxes' corners are spread most widely.
fn sort_along_spread(edit entries: [Entry]) {
  var corners = entries[0].bounds.corner()
  for entry in entries { corners = corners.union(entry.bounds.corner()) }
  if corners.east - corners.west >= corners.north - corners.south {
    entries.sort_by_int(entry => entry.bounds.west)
  } else {
    entries.sort_by_int(entry => entry.bounds.south)
  }
}

// The ids of the boxes that meet `bounds`.
pub fn BoxTree.meeting(self, bounds: Bounds) -> List<Int> {
  var ids = List<Int>(), at = 0
  while at < @nodes.size {
    node = @nodes[at]
    if not node.bounds.meets(bounds) {
      at = node.next
      continue
    }

    if node.end - node.start <= leaf_size {
      for entry in @entries[node.start..node.end] {
        if entry.bounds.meets(bounds) { ids.push(entry.id) }
      }
    }

    at += 1
  }

  ids
}
