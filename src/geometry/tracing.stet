// Follows the edges of a network into closed rings.
import graph
import ./fault { Fault, SegmentId }
import ./network { Edge, Network }
import ./plane { Point }

// One walk along the edges, keeping an area on the left, until it's back at its first edge. It has
// several rings if it comes to a node twice, as it does where a hole touches an outer boundary.
pub data Walk {
  rings: List<List<Edge>>,
  has_loose: Bool,  // whether it also runs along both sides of a segment
}

pub data Tracing {
  walks: List<Walk>,
  loose: List<SegmentId>,  // the segments that are in no ring, since one walk has both their sides
}

pub fn trace_walks(network: Network) -> Tracing {
  var successors = List<Edge?>.filled(2 * network.segments.size, none)
  for _, fan in network.fans {
    // The sharpest left turn on arriving is the next edge clockwise from the way back.
    for at, edge in fan {
      successors[slot(edge.opposite())] = fan[(at + fan.size - 1) % fan.size]
    }
  }

  var tracing = Tracing { walks: [], loose: [] }
  for _, fan in network.fans {
    for first in fan {
      var edges = List<Edge>(), edge = first
      while successors[slot(edge)].take() is some(next) {
        edges.push(edge)
        edge = next
      }

      if not edges.is_empty() { tracing.add_walk(network, edges) }
    }
  }

  tracing
}

// Numbers the edges from 0, with the two of each segment side by side.
pub fn slot(edge: Edge) -> Int {
  2 * edge.id + (if edge.is_reversed { 1 } else { 0 })
}

// Cuts off a ring each time that the walk returns to a node.
fn Tracing.add_walk(edit self, network: Network, edges: [Edge]) {
  var rings = List<List<Edge>>(), open = List<Edge>(), positions = Map<Point, Int>()
  for edge in edges {
    segment = network.segment_of(edge)
    positions[segment.start] = open.size
    open.push(edge)
    position = positions.get(segment.end) else continue
    ring = open.split_off(position)
    for closed in ring { _ = positions.swap_remove(network.segment_of(closed).start) }
    if ring == [edge.opposite(), edge] { @loose.push(edge.id) } else { rings.push(ring) }
  }

  @walks.push(Walk { rings, has_loose: rings.sum(ring => ring.size) < edges.size })
}

// Reports each run of loose segments at its free ends, or once if it has none. A run that leads to
// a faulty segment is left out, as it's probably loose only because that one was set aside.
pub fn loose_faults(network: Network, loose: [SegmentId]) -> List<Fault> {
  var runs = graph.UnionFind.new(), first_at = Map<Point, SegmentId>()
  for id in loose {
    for end in network.segments[id].ends() { _ = runs.union(id, first_at.get_or_insert(end, id)) }
  }

  var members = Map<Int, List<SegmentId>>()
  for id in loose.sorted() { members.get_or_insert(runs.find(id), []).push(id) }

  faulty_ends = network.faulty_ends()
  var faults = List<Fault>()
  for _, run in members {
    if run.any(id => network.segments[id].ends().any(end => faulty_ends.has(end))) { continue }
    free_ends = run.flat_map(id => free_end_faults(network, id))
    if free_ends.is_empty() { faults.push(:bridge(run[0])) } else { faults.append(free_ends) }
  }

  faults
}

fn free_end_faults(network: Network, id: SegmentId) -> List<Fault> {
  free_ends = network.segments[id].ends().filter(end => network.fans.get(end)?.size == 1)
  free_ends.map(end => Fault.loose_end(id, end))
}
