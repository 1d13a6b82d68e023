// Finds the LINEATTR values of each straight and arc of a feature, once its rings are settled.
// `names` has a property's name for each of a line's values, and `at` is a position in both.
import ./geometry/areas { Area }
import ./geometry/joining/moves { Moves, moved }
import ./geometry/plane { Point }
import ./geometry/ring { Ring }
import ./geometry/ring_proof { is_partway_along }
import ./geometry/segment { Segment }
import ./interlis/transfer { Line, Piece }
import ./interlis/values { Value }
import ./numbers
import ./remark { Remark }

// It has a list for the shell and then for each hole, with an entry for each of their segments.
pub data LineProperty { name: Text, rings: List<List<Value>> }

// Whether the line has this segment once its ends are joined, in either direction and with any
// middle point.
spec fn runs_along(line: Line, moves: Moves, segment: Segment) -> Bool {
  any piece in line.pieces { coincide(moved(piece.segment, moves), segment) }
}

spec fn coincide(a: Segment, b: Segment) -> Bool {
  ((a.start == b.start and a.end == b.end) or (a.start == b.end and a.end == b.start))
    and is_on_curve(a, b)
}

spec fn is_on_curve(a: Segment, b: Segment) -> Bool {
  a.through == b.through or (a.through is some(point) and is_partway_along(b, point))
}

// An entry is from a line that runs along its segment. It's undefined only if it is on every such
// line, so a disputed border never looks unmarked.
spec fn is_entry(entry: Value, segment: Segment, at: Int, lines: [Line], moves: Moves) -> Bool {
  opaque
  (any line in lines {
    runs_along(line, moves, segment) and line.values.get(at) == entry
  })
    and every line in lines {
      if entry == :undefined and runs_along(line, moves, segment) { line.values.get(at) == entry }
    }
}

spec fn are_entries(entries: [Value], ring: Ring, at: Int, lines: [Line], moves: Moves) -> Bool {
  entries.size == ring.segments.size
    and every i, segment in ring.segments { is_entry(entries[i], segment, at, lines, moves) }
}

// Whether each segment of each ring has just one such entry for each name, all in their order.
pub spec fn are_shown(
  properties: [LineProperty],
  area: Area,
  names: [Text],
  lines: [Line],
  moves: Moves,
) -> Bool {
  properties.size == names.size and every at, name in names {
    properties[at].name == name and properties[at].shows(area, at, lines, moves)
  }
}

spec fn LineProperty.shows(self, area: Area, at: Int, lines: [Line], moves: Moves) -> Bool {
  opaque
  @rings.size == 1 + area.holes.size
    and are_entries(@rings[0], area.shell, at, lines, moves)
    and every i, hole in area.holes { are_entries(@rings[i + 1], hole, at, lines, moves) }
}

// A piece of a line, as it lies once its ends are joined, with that line's values.
data Stretch { segment: Segment, line: Int, values: [Value] }

// The pieces of the lines that were assembled together. With no names to show, it keeps none.
pub type Stretches { pub readonly names: [Text], by_ends: Map<(Point, Point), List<Stretch>> }

spec fn Stretch.is_of(self, line: Line, piece: Piece, moves: Moves) -> Bool {
  @segment == moved(piece.segment, moves) and identical(@values, line.values[..])
}

pub spec fn Stretches.are_of(self, lines: [Line], moves: Moves) -> Bool {
  opaque
  (every ends, group in @by_ends, stretch in group {
    ends == sorted_ends(stretch.segment)
      and any line in lines, piece in line.pieces { stretch.is_of(line, piece, moves) }
  })
    and every line in lines, piece in line.pieces {
      @by_ends.get(sorted_ends(moved(piece.segment, moves))) is some(group)
        and any stretch in group { stretch.is_of(line, piece, moves) }
    }
}

pub fn Stretches.new(lines: [Line], moves: Moves, names: [Text]) -> Stretches {
  claim result.names == names
  claim names.is_empty() or result.are_of(lines, moves)

  if names.is_empty() { return Stretches { names, by_ends: Map() } }
  all = stretches_of(lines, moves)
  Stretches { names, by_ends: all.group_by(stretch => sorted_ends(stretch.segment)) }
}

fn stretches_of(lines: [Line], moves: Moves) -> List<Stretch> {
  claim every stretch in result {
    any line in lines, piece in line.pieces { stretch.is_of(line, piece, moves) }
  }

  claim every line in lines, piece in line.pieces {
    any stretch in result { stretch.is_of(line, piece, moves) }
  }

  var all = List<Stretch>()
  for line in lines {
    all.append(line.pieces.map(piece => Stretch {
      segment: moved(piece.segment, moves),
      line: piece.line,
      values: line.values,
    }))
  }

  all
}

fn sorted_ends(segment: Segment) -> (Point, Point) {
  if segment.end < segment.start {
    (segment.end, segment.start)
  } else {
    (segment.start, segment.end)
  }
}

// The area has to be one that these lines made. Each defined value on its rings that isn't shown,
// because another line's prevails, is added to the problems.
pub fn Stretches.properties_of(
  self,
  area: Area,
  edit problems: List<Remark>,
) -> List<LineProperty> {
  claim every lines: List<Line>, moves: Moves {
    if @names.is_empty() or @are_of(lines, moves) { are_shown(result, area, @names, lines, moves) }
  }

  claim every problem in old problems { problems.has(problem) }

  var properties = List<LineProperty>()
  for at, name in @names {
    var rings: List<List<Value>> = [@entries(area.shell, at, edit problems)]
    for hole in area.holes { rings.push(@entries(hole, at, edit problems)) }
    properties.push(LineProperty { name, rings })
  }

  properties
}

fn Stretches.entries(self, ring: Ring, at: Int, edit problems: List<Remark>) -> List<Value> {
  claim every lines: List<Line>, moves: Moves {
    if @are_of(lines, moves) { are_entries(result, ring, at, lines, moves) }
  }

  claim every problem in old problems { problems.has(problem) }

  var entries = List<Value>()
  for segment in ring.segments { entries.push(@entry(segment, at, edit problems)) }
  entries
}

fn Stretches.entry(self, segment: Segment, at: Int, edit problems: List<Remark>) -> Value {
  claim every lines: List<Line>, moves: Moves {
    if @are_of(lines, moves) { is_entry(result, segment, at, lines, moves) }
  }

  claim every problem in old problems { problems.has(problem) }

  given = @along(segment)
  winner = prevailing(given, at)
  problems.append(overruled(given, winner, at, @names[at]))
  winner.values[at]
}

fn overruled(given: [Stretch], winner: Stretch, at: Int, name: Str) -> List<Remark> {
  shown = winner.values[at]
  var remarks = List<Remark>()
  for stretch in given {
    value = stretch.values[at]
    if value == :undefined or are_equal(value, shown) { continue }
    message = "this segment's {name} is '{value_text(value)}', but the same segment on line"
      + " {winner.line} has '{value_text(shown)}', which is written instead"
    remarks.push(Remark { line: stretch.line, message })
  }

  remarks
}

fn are_equal(a: Value, b: Value) -> Bool {
  match (a, b) {
    (:number(first), :number(second)) => numbers.are_equal(first, second)
    (:position(here, some(first)), :position(there, some(second))) =>
      here == there and numbers.are_equal(first, second)
    else => a == b
  }
}

fn value_text(value: Value) -> Text {
  match value {
    :text(text) | :number(text) => text
    :position(point, none) => numbers.point_text(point)
    :position(point, some(height)) => "{numbers.point_text(point)} {height}"
    :undefined => "undefined"
  }
}

fn Stretches.along(self, segment: Segment) -> List<Stretch> {
  claim every lines: List<Line>, moves: Moves {
    if @are_of(lines, moves) {
      (every stretch in result {
        any line in lines {
          runs_along(line, moves, segment) and identical(stretch.values, line.values[..])
        }
      })
        and every line in lines {
          if runs_along(line, moves, segment) {
            any stretch in result { identical(stretch.values, line.values[..]) }
          }
        }
    }
  }

  between_ends = @by_ends.get(sorted_ends(segment)) else return []
  on_curve_of(segment, between_ends)
}

fn on_curve_of(segment: Segment, stretches: [Stretch]) -> List<Stretch> {
  claim identical(
    result[..],
    stretches.filter(stretch => is_on_curve(stretch.segment, segment))[..],
  )

  var found = List<Stretch>()
  for stretch in stretches {
    if stretch.segment.has_curve_of(segment) { found.push(stretch) }
  }

  found
}

// A segment may be given several times. The values alone decide, so that the lines' order can't.
fn prevailing(given: [Stretch], at: Int) -> Stretch {
  claim any stretch in given { identical(stretch, result) }
  claim if result.values.get(at) == Value.undefined {
    every stretch in given { stretch.values.get(at) == Value.undefined }
  }

  given.min_by(stretch => rank(stretch.values[at])) else panic("each segment came from a line")
}

// An undefined value comes last, so that a copy of a border can't hide its dispute.
fn rank(value: Value) -> (Int, Int, Int, Text) {
  match value {
    :text(text) => (0, 0, 0, text)
    :number(digits) => (1, 0, 0, digits)
    :position(point, none) => (2, point.x, point.y, "")
    :position(point, some(height)) => (3, point.x, point.y, height)
    :undefined => (4, 0, 0, "")
  }
}
