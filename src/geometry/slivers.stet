// Finds the slivers that are inside out, and the segments that turn them so.
import graph
import ./contact
import ./fault { Sliver }
import ./network { Network, Overlap }
import ./tracing { Walk, slot }

// Where a walk turns at an allowed overlap, it runs around that overlap's lens too.
data Twist { overlap: Overlap, signed_area: F64 }

// `sizes` has the signed area of each walk. On each island of connected lines, one walk goes around
// the outside. Any other goes around an area, which is inside out unless its size is positive.
pub fn inside_out(network: Network, walks: [Walk], sizes: [F64]) -> List<Sliver> {
  walk_at = walks_by_slot(network, walks)
  twists = twists_of(network, walks.size, walk_at)
  islands = islands_of(walks, walk_at)

  // This is Euler's formula, which holds for each island, since every overlap was uncrossed.
  edges = network.fans.values().sum(fan => fan.size) / 2
  if network.fans.size - edges + walks.size != 2 * islands.size {
    panic("the walks divide up a plane")
  }

  var slivers = List<Sliver>()
  for island in islands {
    // A sliver may outweigh the rest of its island, so the outside is found without the lenses. A
    // ring that stands alone has no neighbour to disagree with, and is taken as it is.
    outside = island.min_by(at => {
      if island.size == 2 { sizes[at] } else { sizes[at] - twists[at].sum(it => it.signed_area) }
    })

    for at in island {
      if at != outside and sizes[at] <= 0.0 {
        slivers.push(sliver_of(network, walks[at], twists[at]))
      }
    }
  }

  slivers
}

// The walk that each edge is in, if it's in a ring.
fn walks_by_slot(network: Network, walks: [Walk]) -> List<Int?> {
  var walk_at = List<Int?>.filled(2 * network.segments.size, none)
  for at, walk in walks {
    for ring in walk.rings {
      for edge in ring { walk_at[slot(edge)] = at }
    }
  }

  walk_at
}

// The walks of each island.
fn islands_of(walks: [Walk], walk_at: [Int?]) -> List<List<Int>> {
  var neighbours = graph.UnionFind.new()
  for sides in walk_at.chunks(2) {
    if sides is [some(left), some(right)] { _ = neighbours.union(left, right) }
  }

  var islands = Map<Int, List<Int>>()
  for at in 0..walks.size { islands.get_or_insert(neighbours.find(at), []).push(at) }
  islands.values()
}

// For each walk, the overlaps where it comes in along one segment and leaves along the other.
fn twists_of(network: Network, walk_count: Size, walk_at: [Int?]) -> List<List<Twist>> {
  var twists = List.filled(walk_count, List<Twist>())
  for overlap in network.overlaps {
    Overlap { first, second, lens } = overlap
    for (out, back) in [(first, second), (second, first)] {
      at = walk_at[slot(network.edge_from(lens.node, out))] else continue
      if walk_at[slot(network.edge_from(lens.node, back).opposite())] != at { continue }
      signed_area = lens.signed_area(network.segments[out], network.segments[back])
      twists[at].push(Twist { overlap, signed_area })
    }
  }

  twists
}

// Only its own overlaps can turn a sliver inside out. If it has none, its sides are so close that
// its area was lost in rounding.
fn sliver_of(network: Network, walk: Walk, twists: [Twist]) -> Sliver {
  if twists.first() is some(twist) {
    segments = twists.flat_map(it => [it.overlap.first, it.overlap.second])
    return Sliver { segments, near: twist.overlap.lens.tip }
  }

  segments = walk.rings.flat_map(ring => ring.map(edge => edge.id))
  Sliver { segments, near: network.segments[segments[0]].start }
}
