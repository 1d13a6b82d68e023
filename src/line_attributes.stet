// Finds the LINEATTR values of each straight and arc of a parcel, once its shape is settled.
import ./geometry/areas { Area }
import ./geometry/joining { Moves, moved }
import ./geometry/plane { Point }
import ./geometry/ring { Ring }
import ./geometry/segment { Segment }
import ./interlis/transfer { Line }
import ./interlis/values { Value }
import ./remark { Remark }

// A LINEATTR attribute that's to be written.
pub data Column {
  name: Text,      // the property's, such as Geometrie.Linienart
  position: Int?,  // among each line's values, unless the lines were read without it
}

// It has a list for the shell and then for each hole, with an entry for each of their segments.
pub data LineProperty { name: Text, rings: List<List<Value>> }

// A piece of a line, as it lies once its ends are joined, with that line's values.
data Stretch { segment: Segment, line: Int, values: [Value] }

// The pieces of the lines that were assembled together.
pub type Stretches { by_ends: Map<(Point, Point), List<Stretch>> }

pub fn Stretches.new(lines: [Line], moves: Moves) -> Stretches {
  var all = List<Stretch>()
  for line in lines {
    for piece in line.pieces {
      all.push(Stretch {
        segment: moved(piece.segment, moves),
        line: piece.line,
        values: line.values,
      })
    }
  }

  Stretches { by_ends: all.group_by(stretch => sorted_ends(stretch.segment)) }
}

fn sorted_ends(segment: Segment) -> (Point, Point) {
  if segment.end < segment.start {
    (segment.end, segment.start)
  } else {
    (segment.start, segment.end)
  }
}

// The area has to be one that these lines made.
pub fn Stretches.properties_of(self, area: Area, columns: [Column]) -> List<LineProperty> {
  columns.map(column => LineProperty {
    name: column.name,
    rings: [@entries(area.shell, column)] + area.holes.map(hole => @entries(hole, column)),
  })
}

fn Stretches.entries(self, ring: Ring, column: Column) -> List<Value> {
  ring.segments.map(segment => prevailing(@along(segment), column).value(column))
}

// Each defined value on the area's rings that isn't shown, because another line's prevails.
pub fn Stretches.lost_values(self, area: Area, columns: [Column]) -> List<Remark> {
  @lost_on(area.shell, columns) + area.holes.flat_map(hole => @lost_on(hole, columns))
}

fn Stretches.lost_on(self, ring: Ring, columns: [Column]) -> List<Remark> {
  var remarks = List<Remark>()
  for segment in ring.segments {
    given = @along(segment)
    for column in columns { remarks.append(overruled(given, column)) }
  }

  remarks
}

fn overruled(given: [Stretch], column: Column) -> List<Remark> {
  shown = prevailing(given, column)
  var remarks = List<Remark>()
  for stretch in given {
    value = stretch.value(column)
    if value == :undefined or value == shown.value(column) { continue }
    message = "this segment's {column.name} isn't written, since the same segment on line {shown.line} has another value"
    remarks.push(Remark { line: stretch.line, message })
  }

  remarks
}

fn Stretches.along(self, segment: Segment) -> List<Stretch> {
  between_ends = @by_ends.get(sorted_ends(segment)) else return []
  between_ends.filter(stretch => has_curve_of(stretch.segment, segment))
}

// Two segments between the same ends are one if they share a further point, or are both straights.
fn has_curve_of(given: Segment, segment: Segment) -> Bool {
  given.through == segment.through or (given.through is some(through) and segment.passes(through))
}

fn Stretch.value(self, column: Column) -> Value {
  if column.position is some(position) { @values[position] } else { :undefined }
}

// A segment may be given several times. The values alone decide, so that the lines' order can't.
fn prevailing(given: [Stretch], column: Column) -> Stretch {
  given.min_by(stretch => rank(stretch.value(column))) else panic("each segment came from a line")
}

// An undefined value comes last, so that a copy of a border can't hide its dispute.
fn rank(value: Value) -> (Int, Int, Int, Text) {
  match value {
    :text(text) => (0, 0, 0, text)
    :number(digits) => (1, 0, 0, digits)
    :position(point, none) => (2, point.x, point.y, "")
    :position(point, some(height)) => (3, point.x, point.y, height)
    :undefined => (4, 0, 0, "")
  }
}
