// Finds the loose segments that have to stay as they're drawn, since joining them would do harm.
import graph
import ../box_tree { BoxTree }
import ../contact { contact }
import ../fault { SegmentId }
import ../plane { Bounds, Point }
import ../segment { Segment }
import ./dead_ends { Pruned }
import ./moves { Shifts, shifted }

// The segments that lead somewhere have made their moves, and the loose ones have planned theirs.
// Putting one back may leave it in another's way, so this goes on until no harmful move is left.
pub fn harmful_moves(
  given: [Segment],
  pruned: Pruned,
  loose: [SegmentId],
  made: Shifts,
  planned: Shifts,
) -> Set<SegmentId> {
  var moving = loose.filter(id => shifted(given[id], planned) != given[id])
  if moving.is_empty() { return Set() }

  joined = List.filled_by(given.size, id => {
    shifted(given[id], if pruned.is_loose[id] { planned } else { made })
  })

  nearby = nearby_segments(moving, given, joined)
  var layout = Layout { segments: joined, pruned }, harmful = Set<SegmentId>()
  loop {
    found = moving.filter(id => layout.collides(id, given[id], nearby[id]))
      + layout.ring_closers(loose, moving)
    if found.is_empty() { return harmful }
    for id in found { layout.segments[id] = given[id] }
    harmful.extend(found)
    moving.retain(id => not harmful.has(id))
  }
}

// For each segment that moves, the others that it could meet, wherever the two of them lie.
fn nearby_segments(
  moving: [SegmentId],
  given: [Segment],
  joined: [Segment],
) -> Map<SegmentId, List<SegmentId>> {
  tree = BoxTree(moving.map(id => box_around(given[id], joined[id])))
  var nearby = Map.of(moving, id => (id, List<SegmentId>()))
  for other, segment in given {
    for at in tree.meeting(box_around(segment, joined[other])) {
      if moving[at] != other { nearby[moving[at]].push(other) }
    }
  }

  nearby
}

// An arc that makes no circle has no box, and meets nothing.
fn box_around(a: Segment, b: Segment) -> Bounds {
  (a.straightened().bounds() else a.start.bounds()).union(
    b.straightened().bounds() else b.start.bounds()
  )
}

data Layout { segments: List<Segment>, pruned: read Pruned }

// Whether the segment runs into one that it was drawn clear of. Or it would take a fault to a
// node, and so cost the parcels there, although it wasn't drawn into any of that node's segments.
fn Layout.collides(self, id: SegmentId, drawn: Segment, nearby: [SegmentId]) -> Bool {
  segment = @segments[id]
  if segment.straightened().bounds() is none { return true }
  now = nearby.filter(other => runs_into(segment, @segments[other]))
  if now.is_empty() { return false }

  before = Set.of(nearby.filter(other => runs_into(drawn, @segments[other])))
  reached = segment.ends().filter(end => not drawn.has_end(end) and @pruned.is_left(end))
  now.any(other => not before.has(other)) or reached.any(node => {
    not before.any(other => not @pruned.is_loose[other] and @segments[other].has_end(node))
  })
}

fn runs_into(a: Segment, b: Segment) -> Bool {
  (first, second) = (a.straightened(), b.straightened())
  [first, second].all(it => it.start != it.end and it.bounds() is not none)
    and contact(first, second) != :apart
}

// Those of the moving segments that would close a ring, as where a loose end stands in a gap that's
// too wide. All that leads somewhere counts as connected.
fn Layout.ring_closers(self, loose: [SegmentId], moving: [SegmentId]) -> List<SegmentId> {
  movers = Set.of(moving)
  var ids = Map<Point?, Size>(), connected = graph.UnionFind.new(), closers = List<SegmentId>()
  for id in loose.filter(id => not movers.has(id)) + moving {
    Segment { start, end, .. } = @segments[id]
    from = ids.get_or_insert(@place_of(start), ids.size)
    to = ids.get_or_insert(@place_of(end), ids.size)
    if not connected.union(from, to) and start != end and movers.has(id) { closers.push(id) }
  }

  closers
}

fn Layout.place_of(self, node: Point) -> Point? {
  if @pruned.is_left(node) { none } else { node }
}
