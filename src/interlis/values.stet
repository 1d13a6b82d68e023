// Reads the fields of an OBJE row as the values of its table's attributes.
import /src/geometry/plane { Point }
import /src/numbers
import ./kinds { Attribute, Kind }
import ./model { Coding }
import ./rows { Row }

pub type Value =
  | undefined
  | text(Text)              // also a date, an enumeration's value, or the id that a reference holds
  | number(Text)            // in decimal, with every digit that the file has
  | position(Point, Text?)  // and its height, if it has three dimensions

// Lines and surfaces have rows of their own. An area's fields are its reference point.
pub fn field_count(kind: Kind) -> Int {
  match kind {
    :text | :number | :date | :choice(_) | :reference(_) => 1
    :coordinate(dimensions) => dimensions
    :area(lines) => lines.dimensions
    :polyline(_) | :surface(_) => 0
  }
}

// Returns a value for each attribute. Those start after the row's first `ids` fields.
pub fn read_values(row: Row, ids: Size, attributes: [Attribute], coding: Coding) -> List<Value> {
  row.need_fields(ids + attributes.sum(attribute => field_count(attribute.kind)))
  var values = List<Value>(), at = Int(ids)
  for attribute in attributes {
    fields = row.fields[at..at + field_count(attribute.kind)]
    at += fields.size
    value = parse_value(fields, attribute.kind, coding) else fail row.remark(
      "'{fields.join(" ")}' isn't {description(attribute.kind)}, for {attribute.name}"
    )
    values.push(value)
  }

  values
}

fn parse_value(fields: [Text], kind: Kind, coding: Coding) -> Value? {
  if fields.all(field => field == coding.undefined) { return :undefined }

  field = fields[0]
  match kind {
    :text => :text(field.replace(coding.blank, " "))
    :reference(_) => :text(field)
    :number => :number(try numbers.normalize(field))
    :date => :text(try parse_date(field))
    :choice(names) => :text(try names.get(try field.to_int()))
    :coordinate(_) | :area(_) => {
      point = try parse_point(fields[0], fields[1])
      :position(
        point,
        if fields.get(2) is some(height) { try numbers.normalize(height) } else { none },
      )
    }
    :polyline(_) | :surface(_) => :undefined
  }
}

// Turns YYYYMMDD into YYYY-MM-DD.
fn parse_date(field: Str) -> Text? {
  if field.size != 8 or not field.bytes.all(byte => byte.is_digit()) { return none }

  "{field[..4]}-{field[4..6]}-{field[6..]}"
}

pub fn parse_point(east: Str, north: Str) -> Point? {
  Point { x: try numbers.parse_metres(east), y: try numbers.parse_metres(north) }
}

pub const point_description = "a point with up to 9 decimals, within 1e9 of the origin"

fn description(kind: Kind) -> Text {
  match kind {
    :number => "a number"
    :date => "a date as YYYYMMDD"
    :choice(names) => "a code from 0 to {names.size - 1}"
    :coordinate(_) | :area(_) => point_description
    :text | :reference(_) | :polyline(_) | :surface(_) => "a value"
  }
}
