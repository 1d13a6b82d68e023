import ./geometry/plane { metre }
import ./geometry/segment { Segment }
import ./geometry/shapes { arc, at, nudged, path, square, straight }
import ./interlis/transfer { Piece, Record }
import ./numbers

// The records a and b are on lines 1 and 2. The OBJE rows of the drawn lines are on lines 10, 20
// and so on, each with its segments after it.
fn outcome(
  drawn: [(Text?, List<Segment>)],
  is_optional: Bool = true,
  max_overlap: Length = 0,
) -> List<Text> {
  lines = List.filled_by(drawn.size, i => {
    ((owner, segments), line) = (drawn[i], 10 * (i + 1))
    pieces = List.filled_by(segments.size, j => Piece { segment: segments[j], line: line + j + 1 })
    SurfaceLine { owner, line, boundary: Line { pieces, values: [] } }
  })

  records: Records =
    Map.of_pairs([("a", Record { line: 1, values: [] }), ("b", Record { line: 2, values: [] })])
  kind = kinds.Kind.surface(kinds.Lines { dimensions: 2, max_overlap, attributes: [] })
  attribute = Attribute { name: "G", line: 1, is_optional, kind }
  matched = match_surfaces(lines, records, attribute, metre / 500, max_overlap)
  matched.shapes.map((id, shape) => "{id} has {numbers.square_metres(shape.area.size())}")
    + matched.problems.map(problem => "{problem.line}: {problem.message}")
}

fn lost(reason: Str) -> Text { "1: record a has no surface for G, since {reason}" }

test "surfaces may overlap or coincide, and a hole needs no owner" {
  expect outcome([
    ("a", square(0, 0, 10)),
    ("b", square(each(0, 5), 0, 10)),
    ("a", square(4, 4, 2)),
  ]) == ["a has 96.0000", "b has 100.0000"]
}

test "an end joins its own record's point, even if another's is nearer" {
  var ring = square(0, 0, 10), other = square(0, 0, -10)
  ring[3].end = nudged(at(0, 0), 0, metre / 500)
  other[0].start = ring[3].end
  other[3].end = ring[3].end
  expect outcome([("a", ring), ("b", other)]) == ["a has 100.0000", "b has 100.0100"]
}

test "a line without a record is reported, and costs no surface" {
  expect outcome([(none, square(1, 1, 1)), ("a", square(0, 0, 10)), ("c", square(4, 4, 20))]) == [
    "a has 100.0000",
    "10: this line's record is undefined",
    "30: this line belongs to record c, which isn't there",
  ]
}

test "a record needs lines, unless its surface is optional" {
  expect outcome([]) == []
  expect outcome([("b", square(0, 0, 10))], is_optional: false)
    == ["b has 100.0000", lost("it has no lines")]
}

test "a line that only repeats a point makes no surface, and spoils none" {
  expect outcome([("a", []), ("b", []), ("b", square(0, 0, 10))])
    == ["b has 100.0000", lost("its lines enclose nothing")]
}

test "a record whose lines make more than one polygon is reported with the reason" {
  ring: (Text?, List<Segment>) = ("a", square(0, 0, 10))
  expect outcome([ring, ("a", square(20, 0, 1))]) == [lost("its lines make 2 outer rings")]
  expect outcome([ring, ("a", square(1, 1, 8)), ("a", square(2, 2, 6))])
    == [lost("its lines make a ring inside a hole")]
  expect outcome([ring, ("a", [straight(0, 0, 10, 10)])])
    == [lost("its lines cut the surface, or a hole, into parts")]
}

test "a fault costs a surface even from outside, and is reported too" {
  ring: (Text?, List<Segment>) = ("a", square(0, 0, 10))
  expect outcome([ring, ("a", [straight(20, 0, 30, 0)])]) == [
    lost("its lines are faulty"),
    "21: this boundary ends at (20 0) without meeting another",
    "21: this boundary ends at (30 0) without meeting another",
  ]

  expect outcome([ring, ("a", [arc(20, 0, 30, 0, 20, 0)])]) == [
    lost("its lines are faulty"),
    "21: this arc's three points make no circle, or one that's out of range",
  ]
}

// The wedge has 625π - 1600 m².
test "an overlap is allowed as far as the attribute says, unless it turns a sliver inside out" {
  wedge = path([(-30, 40), (40, 40), (40, 30)]) + [arc(40, 30, 0, 50, -30, 40)]
  expect outcome([("a", wedge)], max_overlap: 11 * metre) == ["a has 363.4954"]
  expect outcome([("a", wedge)], max_overlap: 9 * metre)
    == [lost("its lines are faulty"), "13: this segment runs into the one on line 11 near (30 40)"]
  expect outcome([("a", wedge), ("a", square(40, 40, 2))], max_overlap: 11 * metre) == [
    lost("its lines are faulty"),
    "13: this segment and the one on line 11 turn a sliver inside out near (30 40)",
  ]
}
