// Hands a file's boundary lines to assembly, and words its faults by the file's line numbers.
import ./geometry/fault { Fault, Gap }
import ./geometry/linework { Linework, undirected }
import ./geometry/plane { Point }
import ./geometry/segment { Segment }
import ./interlis/transfer { Line }
import ./numbers { point_text }
import ./remark { Remark }

pub fn linework_of(boundaries: [Line]) -> Linework { Linework(segments_of(boundaries)) }

// The lines, without their line numbers and values.
pub fn segments_of(boundaries: [Line]) -> List<List<Segment>> {
  claim result.size == boundaries.size
  claim every i, boundary in boundaries { result[i] == boundary.pieces.map(piece => piece.segment) }

  boundaries.map(boundary => boundary.pieces.map(piece => piece.segment))
}

// For each segment of the linework, the first line of the file that gives it.
pub fn first_lines(lines: Linework, boundaries: [Line]) -> List<Int> {
  var firsts = Map<Segment, Int>()
  for boundary in boundaries {
    for piece in boundary.pieces {
      _ = firsts.get_or_insert(undirected(piece.segment), piece.line)
    }
  }

  lines.segments.map(segment => firsts.get(segment) else panic("each segment came from a piece"))
}

pub fn describe(fault: Fault, line_numbers: [Int]) -> Remark {
  (id, message) = match fault {
    :bad_arc(id) => (id, "this arc's three points make no circle, or one that's out of range")
    :crossing(id, other, point) => (
      id,
      "this segment runs into the one on line {line_numbers[other]} near ({millimetres(point)})",
    )
    :loose_end(id, point) =>
      (id, "this boundary ends at ({point_text(point)}) without meeting another")
    :bridge(id) => (id, "this boundary has the same area on both sides")
    :unjoined(gap) => (gap.segment, gap_text(gap))
    :inside_out(sliver) => (
      sliver.segments[0],
      "this segment and the one on line {line_numbers[sliver.segments[1]]} turn a sliver inside out near ({millimetres(sliver.near)})",
    )
  }

  Remark { line: line_numbers[id], message }
}

fn gap_text(gap: Gap) -> Text {
  what = "end at ({point_text(gap.end)}) isn't joined to ({point_text(gap.target)})"
  match gap.obstacle {
    :drift => "this arc's {what}, since that would move its curve by more than the tolerance"
    :marker(point) => "this segment's {what}, since that would move it across the reference point at ({point_text(point)})"
  }
}

fn millimetres(point: Point) -> Text { point_text(point.rounded(plane.metre / 1000)) }
