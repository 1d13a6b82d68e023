import ./boundaries { linework_of }
import ./geometry/assembly
import ./geometry/plane { metre }
import ./geometry/shapes { arc, at, nudged, path, square, straight }
import ./interlis/transfer { Piece }

type Drawn = (Value, List<Segment>)

// The entries of each area that the lines make, with the largest first.
fn entries_of(drawn: [Drawn]) -> List<List<List<Value>>> {
  lines = drawn.map(((value, segments)) => Line {
    pieces: segments.map(segment => Piece { segment, line: 1 }),
    values: [value],
  })

  built = assembly.assemble(linework_of(lines), metre / 500, 0)
  expect built.faults == []
  names: List<Text> = ["G.A"]
  stretches = Stretches(lines, built.moves, names)
  var lost = List<Remark>()
  built.areas.all
    .sorted_by(area => -area.size())
    .map(area => stretches.properties_of(area, edit lost)[0].rings)
}

// The same, with a word for each ring, in which a dash is an entry with no text.
fn spelled(drawn: [Drawn]) -> List<Text> {
  entries_of(drawn).map(rings => rings.map(ring => ring.map(letter).join("")).join(" "))
}

fn letter(value: Value) -> Text {
  if value is :text(text) { text } else { "-" }
}

test "a border shows its value on both sides, also around a hole" {
  expect spelled([
    (:undefined, square(0, 0, 10)),
    (:text("a"), [each(straight(2, 2, 4, 2), straight(4, 2, 2, 2))]),
    (:text("b"), path([(4, 2), (4, 4), (2, 4), (2, 2)])),
  ]) == ["---- bbba", "abbb"]
}

test "straights and arcs between the same ends keep their own values" {
  expect spelled([
    (:text("a"), [straight(0, 0, 10, 0)]),
    (:text("b"), [arc(0, 0, 5, 5, 10, 0)]),
    (:undefined, [arc(0, 0, 5, -1, 10, 0)]),
  ]) == ["ab", "-a"]
}

test "a segment keeps its value when both of its ends are joined" {
  through: Point? = each(none, at(12, 5), at(10, 5))  // Joining makes the last one a straight.
  (start, end) = (nudged(at(10, 0), metre / 1000, 0), nudged(at(10, 10), metre / 1000, 0))
  frame = path([(0, 0), (10, 0), (15, 0), (15, 10), (10, 10), (0, 10), (0, 0)])
  expect spelled([(:undefined, frame), (:text("a"), [Segment { start, through, end }])])
    == ["-a--", "---a"]
}

test "a segment that's shorter than the tolerance keeps its own value" {
  corner = nudged(at(10, 0), 0, metre / 1000)
  expect spelled([
    (:undefined, path([(0, 10), (0, 0), (10, 0)])),
    (:text("b"), [Segment { start: at(10, 0), end: corner }]),
    (:text("a"), [Segment { start: corner, end: at(0, 10) }]),
  ]) == ["-ba-"]
}

test "a copy of a segment can't hide its value, whichever comes first" {
  border = arc(5, 0, 0, 5, -5, 0)
  again = each(border, border.reversed(), arc(5, 0, 3, 4, -5, 0), Segment {
    ..border,
    start: nudged(border.start, metre / 1000, 0),
  })

  (marked, other) = each((border, again), (again, border))
  drawn: List<Drawn> = [
    (:text("a"), [marked]),
    (each(Value.undefined, Value.text("a"), Value.text("b")), [other]),
    (:undefined, [straight(-5, 0, 5, 0)]),
  ]

  expect spelled(drawn) == ["-a"] and spelled(drawn.reversed()) == ["-a"]
}

test "of any two values on one segment, the same one is shown in either order" (
  a: Value,
  b: Value,
) {
  ring = square(0, 0, 10)
  shown = entries_of([(a, ring), (b, ring)])
  expect shown == entries_of([(b, ring), (a, ring)])
  expect shown[0][0][0] == a or shown[0][0][0] == b
  expect (shown[0][0][0] == :undefined) == (a == :undefined and b == :undefined)
}
