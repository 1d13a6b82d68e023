// Turns the records of each table that has an AREA attribute into parcels.
import ./geometry/areas { Area }
import ./geometry/plane { Length }
import ./interlis/kinds { Attribute, Lines }
import ./interlis/model { Model, Table }
import ./interlis/transfer { Basket, Record, Records, line_table_name }
import ./interlis/values { Value }
import ./matching { Claimant }
import ./remark { Remark }

// One AREA attribute. Its areas are assembled apart from any other's.
pub data Layer {
  name: Text,  // as Topic.Table.Attribute
  topic: Text,
  owner: Table,
  column: Int,  // the attribute's position in its table
  lines: Lines,
}

pub data Parcel { layer: Text, id: Text, area: Area, properties: List<(Text, Value)> }

pub data Survey {
  parcels: List<Parcel>,   // in the order of their records, for each topic and layer in turn
  problems: List<Remark>,  // by line of the transfer file
}

pub fn layers_of(model: Model) -> List<Layer> {
  var layers = List<Layer>()
  for topic in model.topics {
    for owner in topic.tables {
      for column, attribute in owner.attributes {
        :area(lines) = attribute.kind else continue
        name = "{topic.name}.{owner.name}.{attribute.name}"
        layers.push(Layer { name, topic: topic.name, owner, column, lines })
      }
    }
  }

  layers
}

// A layer can be chosen by its topic, its topic and table, or its whole name.
pub fn Layer.is_named(self, name: Str) -> Bool { "{@name}.".starts_with("{name}.") }

pub fn survey(baskets: [Basket], layers: [Layer], tolerance: Length) -> Survey {
  var found = Survey { parcels: [], problems: [] }
  for basket in baskets {
    for layer in layers {
      if layer.topic == basket.topic.name { found.add_layer(basket, layer, tolerance) }
    }
  }

  // Two layers of one table find the same broken references.
  found.problems.sort_by(problem => (problem.line, problem.message[..]))
  found.problems.dedup()
  found
}

fn Survey.add_layer(edit self, basket: Basket, layer: Layer, tolerance: Length) {
  attribute = layer.owner.attributes[layer.column]
  records = basket.records.get(layer.owner.name) else Records()
  var claimants = List<Claimant>()
  for id, record in records {
    if record.values[layer.column] is :position(point, _) {
      claimants.push(Claimant { id, line: record.line, point })
    } else if not attribute.is_optional {
      @problems.push(Remark {
        line: record.line,
        message: "record {id} has no reference point for {attribute.name}",
      })
    }
  }

  boundaries = basket.boundaries.get(line_table_name(layer.owner, attribute)) else []
  var matched = matching.match_areas(boundaries, claimants, tolerance, layer.lines.max_overlap)
  @problems.extend(matched.problems)
  for id, record in records {
    area = matched.parcels.swap_remove(id) else continue
    properties = @properties_of(record, layer.owner, basket)
    @parcels.push(Parcel { layer: layer.name, id, area, properties })
  }
}

// A record's own values, and those of the records that it refers to, named Reference.Attribute.
// Swiss models keep a parcel's number in such a record.
fn Survey.properties_of(
  edit self,
  record: Record,
  owner: Table,
  basket: Basket,
) -> List<(Text, Value)> {
  var properties = List<(Text, Value)>()
  for column, attribute in owner.attributes {
    if not has_value(attribute) { continue }
    properties.push((attribute.name, record.values[column]))

    :reference(target_name) = attribute.kind else continue
    :text(id) = record.values[column] else continue
    target = basket.topic.table(target_name) else panic("the model's references were checked")
    linked = basket.records.get(target_name)?.get(id) else {
      message = "{attribute.name} refers to record {id} of {target_name}, which isn't there"
      @problems.push(Remark { line: record.line, message })
      continue
    }

    for at, inner in target.attributes {
      if has_value(inner) {
        properties.push(("{attribute.name}.{inner.name}", linked.values[at]))
      }
    }
  }

  properties
}

fn has_value(attribute: Attribute) -> Bool { values.field_count(attribute.kind) > 0 }

// The geometry that the output leaves out, by line of the model. A table with no records has none.
pub fn omissions(baskets: [Basket], layers: [Layer]) -> List<Remark> {
  var remarks = List<Remark>()
  for basket in baskets {
    for owner in basket.topic.tables {
      if basket.records.get(owner.name)?.size is none | some(0) { continue }
      is_written =
        layers.any(layer => layer.topic == basket.topic.name and layer.owner.name == owner.name)
      for attribute in owner.attributes {
        what = omission(attribute, is_written) else continue
        message = "unsupported: {owner.name}.{attribute.name} {what}"
        remarks.push_unique(Remark { line: attribute.line, message })
      }
    }
  }

  remarks
}

fn omission(attribute: Attribute, is_written: Bool) -> Text? {
  match attribute.kind {
    :surface(_) => "is a SURFACE, which isn't assembled"
    :polyline(_) if is_written => "is a POLYLINE, which isn't written"
    :area(lines) if is_written and lines.dimensions == 3 => "has heights, which its boundaries lose"
    else => none
  }
}
