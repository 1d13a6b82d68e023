// Finds the boxes that meet a given one, without looking at all of them.
import ./plane { Bounds }

const leaf_size = 8
const branches = 4

data Entry { bounds: Bounds, id: Int }

// A node covers the entries from `start` up to `end`. Its descendants follow it, up to `next`.
data Node { bounds: Bounds, start: Int, end: Int, next: Int }

pub type BoxTree { entries: List<Entry>, nodes: List<Node> }
  claim start_of(@nodes, 0, @entries.size) == 0
  claim every at in 0..@nodes.size { is_sound(@nodes, at, @entries, 0, @entries.size) }

// Where the entries of the node at this position start, or `end` if it's past the last node.
spec fn start_of(nodes: [Node], at: Int, end: Int) -> Int {
  if 0 <= at < nodes.size { nodes[at].start } else { end }
}

// A node's box covers its entries, and whichever node a search goes on to, it skips no others.
spec fn is_sound(nodes: [Node], at: Int, entries: [Entry], start: Int, end: Int) -> Bool {
  0 <= at < nodes.size
    and 0 <= start <= nodes[at].start <= nodes[at].end <= end <= entries.size
    and (every i in nodes[at].start..nodes[at].end { nodes[at].bounds.covers(entries[i].bounds) })
    and at < nodes[at].next <= nodes.size
    and start_of(nodes, nodes[at].next, end) == nodes[at].end
    and if nodes[at].end - nodes[at].start <= leaf_size {
      nodes[at].next == at + 1
    } else {
      at + 1 < nodes.size and nodes[at + 1].start == nodes[at].start
    }
}

// Whether the tree has each of these boxes once, under its position, and no others.
pub spec fn BoxTree.is_of(self, boxes: [Bounds]) -> Bool {
  (every entry in @entries { boxes.get(entry.id) == entry.bounds })
    and (every id in 0..boxes.size {
      any entry in @entries { entry.id == id }
    })
    and every j in 0..@entries.size, i in 0..j { @entries[i].id != @entries[j].id }
}

// A box's id is its position in `boxes`.
pub fn BoxTree.new(boxes: [Bounds]) -> BoxTree {
  claim result.is_of(boxes)

  var entries = List.filled_by(boxes.size, id => Entry { bounds: boxes[id], id })
  var nodes = List<Node>()
  if not boxes.is_empty() { add_node(edit nodes, edit entries, 0, boxes.size) }

  BoxTree { entries, nodes }
}

fn add_node(edit nodes: List<Node>, edit entries: [Entry], start: Int, end: Int) {
  require 0 <= start <= end <= entries.size
  claim is_permutation(entries, old entries)
  claim every i in 0..entries.size { start <= i < end or entries[i] == (old entries)[i] }
  claim nodes.size > old nodes.size and nodes[old nodes.size].start == start
  claim every at in 0..old nodes.size { nodes[at] == (old nodes)[at] }
  claim every at in old nodes.size..nodes.size { is_sound(nodes, at, entries, start, end) }

  at = nodes.size
  nodes.push(Node { bounds: entries[start].bounds, start, end, next: at + 1 })
  size = end - start
  if size > leaf_size {
    sort_along_spread(edit entries[start..end])
    var done = start
    for branch in 0..branches {
      invariant done == start + size * branch / branches
      invariant start_of(nodes, at + 1, done) == start
      invariant every i in at + 1..nodes.size { is_sound(nodes, i, entries, start, done) }

      stop = start + size * (branch + 1) / branches
      add_node(edit nodes, edit entries, done, stop)
      done = stop
    }
  }

  nodes[at] = Node { bounds: box_around(entries[start..end]), start, end, next: nodes.size }
}

fn box_around(entries: [Entry]) -> Bounds {
  claim every entry in entries { result.covers(entry.bounds) }

  var bounds = entries[0].bounds
  for entry in entries { bounds = bounds.union(entry.bounds) }
  bounds
}

// Sorts by the axis on which the boxes' corners are spread most widely.
fn sort_along_spread(edit entries: [Entry]) {
  claim is_permutation(entries, old entries)

  var corners = entries[0].bounds.corner()
  for entry in entries { corners = corners.union(entry.bounds.corner()) }
  if corners.east - corners.west >= corners.north - corners.south {
    entries.sort_by_int(entry => entry.bounds.west)
  } else {
    entries.sort_by_int(entry => entry.bounds.south)
  }
}

// Whether `ids` has the position of each box that meets `bounds`, once, and no others.
pub spec fn are_meeting(ids: [Int], boxes: [Bounds], bounds: Bounds) -> Bool {
  (every id in ids { 0 <= id < boxes.size and boxes[id].meets(bounds) })
    and (every id, box in boxes {
      if box.meets(bounds) { ids.has(id) }
    })
    and every j in 0..ids.size, i in 0..j { ids[i] != ids[j] }
}

// The ids of the boxes that meet `bounds`.
pub fn BoxTree.meeting(self, bounds: Bounds) -> List<Int> {
  claim every boxes: List<Bounds> {
    if @is_of(boxes) { are_meeting(result, boxes, bounds) }
  }

  var ids = List<Int>(), at = 0
  while at < @nodes.size {
    invariant ids == ids_meeting(@entries[..start_of(@nodes, at, @entries.size)], bounds)

    node = @nodes[at]
    if not node.bounds.meets(bounds) {
      at = node.next
      continue
    }

    if node.end - node.start <= leaf_size {
      for i in node.start..node.end {
        invariant ids == ids_meeting(@entries[..i], bounds)

        if @entries[i].bounds.meets(bounds) { ids.push(@entries[i].id) }
      }
    }

    at += 1
  }

  ids
}

spec fn ids_meeting(entries: [Entry], bounds: Bounds) -> [Int] {
  entries.filter(entry => entry.bounds.meets(bounds)).map(entry => entry.id)
}
