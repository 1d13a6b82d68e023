// Boundary segments in a standard form, which forgets the order and direction that they came in.
// Assembly is given nothing else, and that's why shuffling or reversing lines can't affect it.
import ./plane { Point }
import ./segment { Segment }

pub type Linework {
  pub readonly segments: List<Segment>,
  pub readonly anchors: List<Point>,  // the points that are partway along some line
}
  claim every segment in @segments { segment == undirected(segment) }
  claim every j in 0..@segments.size, i in 0..j { @segments[i] != @segments[j] }

// Whether the line runs on through the point, from one of its segments to the next.
pub spec fn is_partway(line: [Segment], point: Point) -> Bool {
  any i in 1..line.size { line[i - 1].end == point and line[i].start == point }
}

// The segment, in the direction that starts at its lesser end.
pub fn undirected(segment: Segment) -> Segment {
  if segment.end < segment.start { segment.reversed() } else { segment }
}

// No two different segments tie in this order.
fn is_before(a: Segment, b: Segment) -> Bool {
  if a.start != b.start { return a.start < b.start }
  if a.end != b.end { return a.end < b.end }
  second = b.through else return false
  first = a.through else return true
  first < second
}

pub fn Linework.new(lines: [List<Segment>]) -> Linework {
  claim result.segments.strictly_sorted(is_before)
  claim every line in lines, segment in line { result.segments.has(undirected(segment)) }
  claim every kept in result.segments {
    any line in lines, segment in line { kept == undirected(segment) }
  }

  claim result.anchors.strictly_sorted((a, b) => a < b)
  claim every line in lines, point: Point {
    if is_partway(line, point) { result.anchors.has(point) }
  }

  claim every anchor in result.anchors {
    any line in lines { is_partway(line, anchor) }
  }

  var anchors = lines.flat_map(line => points_partway(line))
  anchors.sort()
  anchors.dedup()
  var segments = lines.flat_map(line => line.map(undirected))
  segments.sort_with(is_before)
  segments.dedup()
  Linework { segments, anchors }
}

fn points_partway(line: [Segment]) -> List<Point> {
  claim every point: Point { result.has(point) == is_partway(line, point) }

  var points = List<Point>()
  for i in 1..line.size {
    if line[i - 1].end == line[i].start { points.push(line[i].start) }
  }

  points
}

spec fn flipped(segment: Segment) -> Segment {
  Segment { start: segment.end, end: segment.start, through: segment.through }
}

spec fn is_reverse(line: [Segment], other: [Segment]) -> Bool {
  line.size == other.size
    and every i in 0..line.size { other[line.size - 1 - i] == flipped(line[i]) }
}

// Whether each of `lines` is among `others`, in one direction or the other.
pub spec fn all_among(lines: [List<Segment>], others: [List<Segment>]) -> Bool {
  every line in lines {
    any other in others { other == line or is_reverse(line, other) }
  }
}

pub proof fn order_and_direction_are_forgotten(a: [List<Segment>], b: [List<Segment>]) {
  require all_among(a, b), all_among(b, a)
  claim identical(Linework.new(a), Linework.new(b))

  nothing_is_missing(a, b)
  nothing_is_missing(b, a)
  same_members_sorted(Linework.new(a).segments, Linework.new(b).segments, is_before)
  same_members_sorted(Linework.new(a).anchors, Linework.new(b).anchors, (p, q) => p < q)
}

proof fn nothing_is_missing(a: [List<Segment>], b: [List<Segment>]) {
  require all_among(a, b)
  claim every segment in Linework.new(a).segments { Linework.new(b).segments.has(segment) }
  claim every anchor in Linework.new(a).anchors { Linework.new(b).anchors.has(anchor) }
}

pub proof fn no_segment_is_lost_or_invented(lines: [List<Segment>]) {
  spec kept = Linework.new(lines).segments
  claim every line in lines, segment in line { kept.has(segment) or kept.has(flipped(segment)) }
  claim every segment in kept {
    any line in lines { line.has(segment) or line.has(flipped(segment)) }
  }
}
