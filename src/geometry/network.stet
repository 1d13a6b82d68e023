// Sets aside the segments that can't be boundaries, and orders the rest around each node.
import ./box_tree { BoxTree }
import ./contact { Lens, contact }
import ./fault { Fault, SegmentId, Sliver }
import ./plane { Length, Point }
import ./segment { Curve, Segment }

// A segment, in one of its directions.
pub data Edge { id: SegmentId, is_reversed: Bool }

pub fn Edge.opposite(self) -> Edge { Edge { id: @id, is_reversed: not @is_reversed } }

pub type Network {
  pub readonly segments: List<Segment>,
  pub readonly fans: Map<Point, List<Edge>>,  // the edges that leave each node, counterclockwise
  pub readonly faults: List<Fault>,
  pub readonly overlaps: List<Overlap>,  // those that were allowed
  statuses: List<Status>,
}
  // No segment is set aside as faulty without a fault that names it.
  claim every id, status in @statuses {
    status != :faulty or any fault in @faults { is_about(fault, id) }
  }

spec fn is_about(fault: Fault, id: Int) -> Bool {
  (fault is :bad_arc(arc) and arc == id)
    or (fault is :crossing(first, second, _) and (first == id or second == id))
    or (fault is :inside_out(sliver) and sliver.segments.has(id))
}

// A segment is `redundant` if it has no length, or repeats another.
type Status = sound | redundant | faulty

pub data Overlap { first: SegmentId, second: SegmentId, lens: Lens }

// An arc may overlap a segment that it shares an end with, by up to `max_overlap`.
pub fn Network.new(given: [Segment], max_overlap: Length) -> Network {
  var network = Network {
    segments: given.map(segment => segment.straightened()),
    fans: Map(),
    faults: [],
    overlaps: [],
    statuses: List.filled(given.size, Status.sound),
  }

  overlaps = network.check_segments(max_overlap)
  network.build_fans()
  for node, at_node in overlaps { network.uncross(node, at_node) }
  network.drop_faulty_edges()
  network
}

pub fn Network.segment_of(self, edge: Edge) -> Segment {
  if edge.is_reversed { @segments[edge.id].reversed() } else { @segments[edge.id] }
}

// The edge that runs along a segment from one of its ends.
pub fn Network.edge_from(self, end: Point, id: SegmentId) -> Edge {
  Edge { id, is_reversed: @segments[id].start != end }
}

// Treats the segments that turn these slivers inside out as if they crossed.
pub fn Network.set_aside(edit self, slivers: [Sliver]) {
  claim @keeps_faults_of(old self)
  claim every sliver in slivers {
    @faults.has(:inside_out(sliver))
      and every id in sliver.segments { @statuses.get(id) == :faulty }
  }

  for sliver in slivers {
    @faults.push(:inside_out(sliver))
    for id in sliver.segments { @statuses[id] = :faulty }
  }

  @drop_faulty_edges()
}

// Whether all that was faulty in the earlier network still is, and is still reported.
pub spec fn Network.keeps_faults_of(self, earlier: Network) -> Bool {
  @segments == earlier.segments
    and (every fault in earlier.faults { @faults.has(fault) })
    and every id, status in earlier.statuses {
      if status == :faulty { @statuses.get(id) == :faulty }
    }
}

// The ends of the segments that were set aside as faulty.
pub fn Network.faulty_ends(self) -> Set<Point> {
  claim every point: Point {
    result.has(point)
      == any id, segment in @segments { @statuses.get(id) == :faulty and segment.has_end(point) }
  }

  var ends = Set<Point>()
  for id, segment in @segments {
    if @statuses[id] == :faulty { ends.extend(segment.ends()) }
  }

  ends
}

// Marks the redundant and faulty segments, and returns the overlaps that are allowed, by node.
fn Network.check_segments(edit self, max_overlap: Length) -> Map<Point, List<Overlap>> {
  var ids = List<SegmentId>(), boxes = List<plane.Bounds>()
  for id in 0..@segments.size {
    segment = @segments[id]
    if segment.through is none and segment.start == segment.end {
      @statuses[id] = :redundant
    } else if segment.bounds() is some(bounds) {
      ids.push(id)
      boxes.push(bounds)
    } else {
      @statuses[id] = :faulty
      @faults.push(:bad_arc(id))
    }
  }

  tree = BoxTree(boxes)
  var overlaps = Map<Point, List<Overlap>>()
  for at, first in ids {
    if @statuses[first] == :redundant { continue }
    for other in tree.meeting(boxes[at]) {
      second = ids[other]
      if second <= first or @statuses[second] == :redundant { continue }
      match contact(@segments[first], @segments[second]) {
        :apart => {}
        :same => @statuses[second] = :redundant
        :crossing(point) => @add_crossing(first, second, point)
        :overlap(lens) if max_overlap > 0 and lens.height <= F64(max_overlap) =>
          overlaps.get_or_insert(lens.node, []).push(Overlap { first, second, lens })
        :overlap(lens) => @add_crossing(first, second, lens.tip)
      }
    }
  }

  overlaps
}

fn Network.add_crossing(edit self, first: SegmentId, second: SegmentId, point: Point) {
  @statuses[first] = :faulty
  @statuses[second] = :faulty
  @faults.push(:crossing(first, second, point))
}

fn Network.build_fans(edit self) {
  var fans = Map<Point, List<Edge>>()
  for id, segment in @segments {
    if @statuses[id] != :sound { continue }
    fans.get_or_insert(segment.start, []).push(Edge { id, is_reversed: false })
    fans.get_or_insert(segment.end, []).push(Edge { id, is_reversed: true })
  }

  for _, edit fan in fans {
    if fan.size <= 2 { continue }  // Two edges have only one order around a node.
    var curves = fan.map(edge => (edge, @segment_of(edge).curve()))
    curves.sort_with((a, b) => leaves_before(a.1, b.1))
    fan = curves.map(pair => pair.0)
  }

  @fans = fans
}

// Orders curves from one node counterclockwise, starting at east. Of two that set off in the same
// direction, the one that bends further to the left is later.
fn leaves_before(a: Curve, b: Curve) -> Bool {
  if heads_north(a) != heads_north(b) { return heads_north(a) }
  turn = a.heading.cross(b.heading).sign()
  if turn != 0 { return turn > 0 }

  // A curve's curvature is in proportion to its bend over the length of its heading. These headings
  // are parallel, so their lengths are as their dot products with either one.
  a.bend.mul(a.heading.dot(b.heading)).compare(b.bend.mul(a.heading.dot(a.heading))) < 0
}

// Due east counts as north, and due west doesn't.
fn heads_north(curve: Curve) -> Bool {
  curve.heading.y.sign() > 0 or (curve.heading.y.is_zero() and curve.heading.x.sign() > 0)
}

// Two edges that overlap leave their node in the opposite order to the one that they go on in, so
// they change places. If another edge stays between them, they can't, and count as crossing.
fn Network.uncross(edit self, node: Point, overlaps: [Overlap]) {
  var pending =
    overlaps.filter(it => @statuses[it.first] == :sound and @statuses[it.second] == :sound)
  var fan = copy @fans.get(node) else return
  while pending.find_where(overlap => @place_of(overlap, fan) is not none) is some(index) {
    overlap = pending.remove(index)
    at = @place_of(overlap, fan) else panic("this overlap was just found")
    @overlaps.push(overlap)
    fan.swap(at, (at + 1) % fan.size)
  }

  @fans[node] = fan
  for overlap in pending {
    @add_crossing(overlap.first, overlap.second, overlap.lens.tip)
  }
}

// Where the first of an overlap's edges is in the fan, if the other is next, across their sliver.
fn Network.place_of(self, overlap: Overlap, fan: [Edge]) -> Int? {
  pair = [overlap.first, overlap.second]
  for at, edge in fan {
    next = fan[(at + 1) % fan.size]
    if pair.has(edge.id)
        and pair.has(next.id)
        and @segment_of(edge).curve().heading.cross(@segment_of(next).curve().heading).sign() > 0 {
      return at
    }
  }

  none
}

fn Network.drop_faulty_edges(edit self) {
  for _, edit fan in @fans { fan.retain(edge => @statuses[edge.id] == :sound) }
  @fans.retain((_, fan) => not fan.is_empty())
}
