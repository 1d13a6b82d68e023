// Reads an ITF transfer file, by the model that describes it.
import /src/geometry/plane { Point }
import /src/geometry/segment { Segment }
import ./kinds { Dimensions, Lines }
import ./model { Coding, Model, Table, Topic }
import ./rows { Row, Rows }
import ./values { Value }

// One TOPI section. A file may have several for the same topic, and each stands alone.
pub data Basket {
  topic: Frozen<Topic>,
  records: Map<Text, Records>,                  // by the table's name
  boundaries: Map<Text, List<Line>>,            // by the name of an AREA's line table
  surface_lines: Map<Text, List<SurfaceLine>>,  // by the name of a SURFACE's line table
}

// A table's records by their ids, in the order of the file.
pub type Records = Map<Text, Record>

pub data Record { line: Int, values: List<Value> }

pub data Line {
  pieces: List<Piece>,  // from its STPT row to its ELIN, each starting where the one before it ends
  values: List<Value>,  // one for each LINEATTR attribute, if they're kept
}

// One of a surface's lines. Those that are undefined aren't kept.
pub data SurfaceLine {
  owner: Text?,  // its record's id, unless that's undefined
  line: Int,     // of its OBJE row
  boundary: Line,
}

// A segment, and the line of its ARCP row, or for a straight, of the LIPT row that ends it.
pub data Piece { segment: Segment, line: Int }

// LINEATTR values are checked even if they aren't asked for, but they aren't kept then.
pub fn read_transfer(source: Str, model: Model, with_line_attributes: Bool) -> List<Basket> {
  var reader = Reader { rows: Rows(source, model.coding.continuation), model, with_line_attributes }
  reader.read_baskets()
}

type Reader { rows: Rows, model: read Model, with_line_attributes: Bool }

fn Reader.read_baskets(edit self) -> List<Basket> {
  if @rows.current.tag.starts_with("<") {
    fail @rows.current.remark("unsupported: an XML transfer, as in INTERLIS 2")
  }

  var baskets = List<Basket>()
  _ = @rows.next("MTID")
  loop {
    row = @rows.next("MODL")
    if row.name() != @model.name {
      fail row.remark(
        "this is data for the model {row.name()}, but the model file has {@model.name}"
      )
    }

    while not @rows.is_at("EMOD") { baskets.push(@read_basket()) }
    @rows.need("EMOD")
    if not @rows.is_at("MODL") { break }
  }

  @rows.need("ENDE")
  if not @rows.is_at("") { fail @rows.unexpected("nothing after ENDE") }

  baskets
}

fn Reader.read_basket(edit self) -> Basket {
  if not @rows.is_at("TOPI") { fail @rows.unexpected("TOPI or EMOD") }
  row = @rows.next("TOPI")
  name = row.name()
  topic = @model.topics.first_where(it => it.name == name)
    else fail row.remark("the model has no topic {name}")

  var basket = Basket { topic, records: Map(), boundaries: Map(), surface_lines: Map() }
  while not @rows.is_at("ETOP") {
    if not @rows.is_at("TABL") { fail @rows.unexpected("TABL or ETOP") }
    @read_table(edit basket)
  }

  @rows.need("ETOP")
  basket
}

fn Reader.read_table(edit self, edit basket: Basket) {
  row = @rows.next("TABL")
  name = row.name()
  if basket.records.has(name) or basket.boundaries.has(name) or basket.surface_lines.has(name) {
    fail row.remark("the table {name} comes twice in this topic")
  }

  named = basket.topic.by_name.get(name)
    else fail row.remark("the topic {basket.topic.name} has no table {name}")
  match named.contents {
    :records(at) =>
      basket.records[name] = read_records(edit @rows, basket.topic.tables[at], @model.coding)
    :boundaries(lines) => basket.boundaries[name] = @read_boundaries(lines)
    :surface_lines(lines) => basket.surface_lines[name] = @read_surface_lines(lines)
  }

  if not @rows.is_at("ETAB") { fail @rows.unexpected("OBJE or ETAB") }
  @rows.need("ETAB")
}

fn read_records(edit rows: Rows, declared: Table, coding: Coding) -> Records {
  var records = Records()
  while rows.is_at("OBJE") {
    row = rows.next("OBJE")
    record_values = values.read_values(row, 1, declared.attributes, coding)
    id = row.fields[0]
    if records.get(id) is some(earlier) {
      fail row.remark("the id {id} is already used on line {earlier.line}")
    }

    records[id] = Record { line: row.line, values: record_values }

    for attribute in declared.attributes {
      if attribute.kind is :polyline(lines) { _ = read_line(edit rows, lines.dimensions) }
    }
  }

  records
}

fn Reader.read_boundaries(edit self, lines: Lines) -> List<Line> {
  var boundaries = List<Line>()
  while @rows.is_at("OBJE") {
    row = @rows.next("OBJE")
    boundaries.push(@read_boundary(row, 1, lines))
  }

  boundaries
}

fn Reader.read_surface_lines(edit self, lines: Lines) -> List<SurfaceLine> {
  var found = List<SurfaceLine>()
  while @rows.is_at("OBJE") {
    row = @rows.next("OBJE")
    is_defined = not @rows.is_at("ELIN")
    boundary = @read_boundary(row, 2, lines)
    owner: Text? = if row.fields[1] == @model.coding.undefined { none } else { row.fields[1] }
    if is_defined { found.push(SurfaceLine { owner, line: row.line, boundary }) }
  }

  found
}

// Reads the line that follows an OBJE row. That row has so many ids, and then the line's values.
fn Reader.read_boundary(edit self, row: Row, ids: Size, lines: Lines) -> Line {
  line_values = values.read_values(row, ids, lines.attributes, @model.coding)
  pieces = read_line(edit @rows, lines.dimensions)
  Line { pieces, values: if @with_line_attributes { line_values } else { [] } }
}

// A line that's undefined has only its ELIN. A repeated point is dropped, since an end that's given
// twice would otherwise count as a point partway along its line.
fn read_line(edit rows: Rows, dimensions: Dimensions) -> List<Piece> {
  var pieces = List<Piece>()
  if not rows.is_at("ELIN") {
    var start = point_in(rows.next("STPT"), dimensions)
    loop {
      piece = read_piece(edit rows, start, dimensions)
      if piece.segment != Segment { start, end: start } { pieces.push(piece) }
      start = piece.segment.end
      if rows.is_at("ELIN") { break }
    }
  }

  rows.need("ELIN")
  pieces
}

fn read_piece(edit rows: Rows, start: Point, dimensions: Dimensions) -> Piece {
  line = rows.current.line
  var through: Point? = none
  if rows.is_at("ARCP") {
    // Writers differ on whether an arc's middle point has a height.
    row = rows.next("ARCP")
    through = point_in(row, if row.fields.size == 2 { 2 } else { dimensions })
  }

  // This comes before joining, which would bend an arc whose points are in a row.
  segment = Segment { start, through, end: point_in(rows.next("LIPT"), dimensions) }.straightened()
  Piece { segment, line }
}

fn point_in(row: Row, dimensions: Dimensions) -> Point {
  row.need_fields(dimensions)
  values.parse_point(row.fields[0], row.fields[1])
    else fail row.remark("'{row.fields.join(" ")}' isn't {values.point_description}")
}
