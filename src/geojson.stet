// Writes features as GeoJSON, with one on each line.
import io
import json
import ./geometry/areas { Area }
import ./geometry/flatten
import ./geometry/plane { Point }
import ./geometry/ring { Ring }
import ./geometry/segment { Segment }
import ./interlis/values { Value }
import ./numbers { metres, point_text }
import ./survey { Feature }

// `epsg` names the coordinate system, which an INTERLIS 1 model doesn't state.
pub fn write(features: [Feature], epsg: Int?, add: fn([u8]) fails io.Error) {
  add(`{"type":"FeatureCollection",`)
  if epsg is some(code) {
    add(
      `"crs":{"type":"name","properties":{"name":`
        + json.quote("urn:ogc:def:crs:EPSG::{code}")
        + "}},"
    )
  }

  add(`"features":[`)
  for at, feature in features {
    add(if at == 0 { "\n" } else { ",\n" })
    add(feature_json(feature))
  }

  add("\n]}\n")
}

fn feature_json(feature: Feature) -> Text {
  // No INTERLIS name starts with an underscore, so these can't clash with an attribute.
  var properties: List<(Text, Text)> = [
    ("_layer", json.quote(feature.layer)),
    ("_id", json.quote(feature.id)),
    ("_area", numbers.square_metres(feature.shape.area.size())),
  ]

  for (name, value) in feature.properties { properties.push((name, value_json(value))) }
  for property in feature.shape.line_properties {
    lists = property.rings.map(entries => array(entries.map(value_json)))
    properties.push((property.name, array(lists)))
  }

  rings = for_rings(feature.shape.area, ring => array(flatten.outline(ring).map(position)))
  object([
    ("type", `"Feature"`),
    ("properties", object(properties)),
    ("geometry", object([("type", `"Polygon"`), ("coordinates", array(rings))])),
    (
      "curves",
      json.quote("CURVEPOLYGON({for_rings(feature.shape.area, compound_curve).join(",")})"),
    ),
  ])
}

// The shell comes first, and then the holes.
fn for_rings(area: Area, write_ring: fn(Ring) -> Text) -> List<Text> {
  [write_ring(area.shell)] + area.holes.map(write_ring)
}

fn compound_curve(ring: Ring) -> Text { "COMPOUNDCURVE({ring.segments.map(curve).join(",")})" }

fn curve(segment: Segment) -> Text {
  through = segment.through else return "({point_text(segment.start)},{point_text(segment.end)})"
  "CIRCULARSTRING({point_text(segment.start)},{point_text(through)},{point_text(segment.end)})"
}

// Numbers are written as text here, since the JSON library would round them to floats.
fn value_json(value: Value) -> Text {
  match value {
    :undefined => "null"
    :text(text) => json.quote(text)
    :number(digits) => digits
    :position(point, none) => position(point)
    :position(point, some(height)) => array([metres(point.x), metres(point.y), height])
  }
}

fn position(point: Point) -> Text { "[{metres(point.x)},{metres(point.y)}]" }

fn array(items: [Text]) -> Text { "[{items.join(",")}]" }

fn object(members: [(Text, Text)]) -> Text {
  "\{{members.map(((name, value)) => "{json.quote(name)}:{value}").join(",")}}"
}
