// Writes transfer files for tests, and draws lines for them. In the text of rows, a semicolon
// stands for the end of a line.
import random
import ./geometry/plane { Point, metre }
import ./geometry/segment { Segment }
import ./geometry/shapes { nudged }
import ./numbers { point_text }

pub type Polyline = List<Segment>

// A file with one topic, whose rows start on line 4.
pub fn transfer_text(model: Str, topic: Str, rows: Str) -> Text {
  "MTID x;MODL {model};TOPI {topic};{rows}ETOP;EMOD;ENDE".replace(";", "\n")
}

// Each record has the fields that follow its id.
pub fn record_table(name: Str, records: [Text], first_id: Int = 0) -> Text {
  "TABL {name};{List.filled_by(records.size, i => "OBJE {first_id + i} {records[i]};").join("")}ETAB;"
}

// Each line has the fields that follow its id, and then its rows.
pub fn line_table(name: Str, lines: [Text]) -> Text {
  record_table(name, lines.map(line => "{line};ELIN"), first_id: 101)
}

// The rows between a line's OBJE and its ELIN.
pub fn line_text(line: Polyline) -> Text {
  var text = "STPT {point_text(line[0].start)}"
  for segment in line {
    if segment.through is some(through) { text.add(";ARCP {point_text(through)}") }
    text.add(";LIPT {point_text(segment.end)}")
  }

  text
}

// The rows of a rectangle, which start and end at its south-western corner.
pub fn box(west: Int, south: Int, east: Int, north: Int) -> Text {
  "STPT {west} {south};LIPT {east} {south};LIPT {east} {north};LIPT {west} {north};"
    + "LIPT {west} {south}"
}

// Strings the segments into lines of random lengths, which may run on where other lines end.
pub fn chained(take segments: List<Segment>, edit rng: random.Rng) -> List<Polyline> {
  var lines = List<Polyline>()
  rng.shuffle(edit segments)
  while segments.pop() is some(first) {
    var line: Polyline = [first], end = first.end
    while rng.chance(0.7) and segments.find_where(next => next.has_end(end)) is some(at) {
      next = segments.remove(at).leaving(end)
      end = next.end
      line.push(next)
    }

    lines.push(line)
  }

  lines
}

// Moves each line's two ends by up to so many millimetres, to the east and to the north. Two ends
// that land on one point may make a neck, which isn't a gap, so the second then stays where it was.
pub fn open_gaps(
  edit lines: List<Polyline>,
  most: Int,
  edit rng: random.Rng,
  with_necks: Bool = false,
) {
  var taken = Set<Point>()
  for edit line in lines {
    shifts = List.filled_by(4, _ => rng.between(0, most) * metre / 1000)
    last = line.size - 1
    start = nudged(line[0].start, shifts[0], shifts[1])
    end = nudged(line[last].end, shifts[2], shifts[3])
    if with_necks or taken.add(start) { line[0].start = start }
    if with_necks or taken.add(end) { line[last].end = end }
  }
}

pub fn shuffled(lines: [Polyline], edit rng: random.Rng) -> List<Polyline> {
  var others = lines.map(line => {
    if rng.chance(0.5) { line.reversed().map(segment => segment.reversed()) } else { line }
  })

  rng.shuffle(edit others)
  others
}
