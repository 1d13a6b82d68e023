// Writes transfer files for the example's model, from drawn lines and points.
import random
import ./geometry/plane { Point, metre }
import ./geometry/segment { Segment }
import ./geometry/shapes { nudged }
import ./numbers { point_text }

pub type Polyline = List<Segment>

// The records have the ids 0, 1 and so on, and come first so that their lines are known.
pub fn transfer_text(lines: [Polyline], points: [Point?]) -> Text {
  var text = "MTID x\nMODL Village\nTOPI Liegenschaften\nTABL Grundstueck\nOBJE 1 1 @ 0 @\nETAB\n"
  text.add("TABL Liegenschaft\n")
  for id, point in points {
    text.add("OBJE {id} 1 {point.map(point_text) else "@ @"} 1\n")
  }

  text.add("ETAB\nTABL Liegenschaft_Geometrie\n")
  for id, line in lines { text.add("OBJE {id} @\n{line_text(line)}\nELIN\n") }
  text + "ETAB\nETOP\nEMOD\nENDE\n"
}

// The rows between a line's OBJE and its ELIN.
pub fn line_text(line: Polyline) -> Text {
  var text = "STPT {point_text(line[0].start)}"
  for segment in line {
    if segment.through is some(through) { text.add("\nARCP {point_text(through)}") }
    text.add("\nLIPT {point_text(segment.end)}")
  }

  text
}

pub fn line_of_record(id: Int) -> Int { 8 + id }

// Strings the segments into lines of random lengths, which may run on where other lines end.
pub fn chained(take segments: List<Segment>, edit rng: random.Rng) -> List<Polyline> {
  var lines = List<Polyline>()
  rng.shuffle(edit segments)
  while segments.pop() is some(first) {
    var line: Polyline = [first], end = first.end
    while rng.chance(0.7) and segments.find_where(next => next.has_end(end)) is some(at) {
      next = segments.remove(at).leaving(end)
      end = next.end
      line.push(next)
    }

    lines.push(line)
  }

  lines
}

// Moves each line's two ends by up to so many millimetres, to the east and to the north. Two ends
// that land on one point may make a neck, which isn't a gap, so the second then stays where it was.
pub fn open_gaps(
  edit lines: List<Polyline>,
  most: Int,
  edit rng: random.Rng,
  with_necks: Bool = false,
) {
  var taken = Set<Point>()
  for edit line in lines {
    shifts = List.filled_by(4, _ => rng.between(0, most) * metre / 1000)
    last = line.size - 1
    start = nudged(line[0].start, shifts[0], shifts[1])
    end = nudged(line[last].end, shifts[2], shifts[3])
    if with_necks or taken.add(start) { line[0].start = start }
    if with_necks or taken.add(end) { line[last].end = end }
  }
}

pub fn shuffled(lines: [Polyline], edit rng: random.Rng) -> List<Polyline> {
  var others = lines.map(line => {
    if rng.chance(0.5) { line.reversed().map(segment => segment.reversed()) } else { line }
  })

  rng.shuffle(edit others)
  others
}
