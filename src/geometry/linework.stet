// Boundary segments in a standard form, which forgets the order and direction that they came in.
// Assembly is given nothing else, and that's why shuffling or reversing lines can't affect it.
import ./plane { Point }
import ./segment { Segment }

pub type Linework {
  pub readonly segments: List<Segment>,
  pub readonly ends: List<Point>,  // where the lines that these segments make up start or stop
}

// The segment, in the direction that starts at its lesser end.
pub fn undirected(segment: Segment) -> Segment {
  if segment.end < segment.start { segment.reversed() } else { segment }
}

// No two different segments tie in this order.
fn is_before(a: Segment, b: Segment) -> Bool {
  if a.start != b.start { return a.start < b.start }
  if a.end != b.end { return a.end < b.end }
  second = b.through else return false
  first = a.through else return true
  first < second
}

pub fn Linework.new(given: [Segment], given_ends: [Point]) -> Linework {
  claim result.segments.strictly_sorted(is_before)
  claim every segment in given { result.segments.has(undirected(segment)) }
  claim every kept in result.segments {
    any segment in given { kept == undirected(segment) }
  }

  claim result.ends.strictly_sorted((a, b) => a < b)
  claim every end in given_ends { result.ends.has(end) }
  claim every end in result.ends { given_ends.has(end) }

  var ends = given_ends.sorted()
  ends.dedup()
  var segments = given.map(undirected)
  segments.sort_with(is_before)
  segments.dedup()
  Linework { segments, ends }
}

// Whether each segment of `some_lines` is among `others`, in one direction or the other.
spec fn all_among(some_lines: [Segment], others: [Segment]) -> Bool {
  every segment in some_lines {
    others.has(segment)
      or others.has(Segment { start: segment.end, end: segment.start, through: segment.through })
  }
}

pub proof fn order_and_direction_are_forgotten(
  a: [Segment],
  a_ends: [Point],
  b: [Segment],
  b_ends: [Point],
) {
  require all_among(a, b), all_among(b, a)
  require every end in a_ends { b_ends.has(end) }
  require every end in b_ends { a_ends.has(end) }
  claim identical(Linework.new(a, a_ends), Linework.new(b, b_ends))

  same_members_sorted(Linework.new(a, a_ends).segments, Linework.new(b, b_ends).segments, is_before)
  same_members_sorted(Linework.new(a, a_ends).ends, Linework.new(b, b_ends).ends, (p, q) => p < q)
}

pub proof fn no_segment_is_lost_or_invented(given: [Segment], ends: [Point]) {
  claim all_among(given, Linework.new(given, ends).segments)
  claim all_among(Linework.new(given, ends).segments, given)
}
