// Turns the records of a layer whose attribute is an AREA into parcels.
import ./findings { Findings }
import ./geometry/plane { Length, Point }
import ./interlis/kinds { Attribute }
import ./interlis/model { line_table_name }
import ./interlis/transfer { Basket, Record, Records }
import ./layers { Layer }
import ./matching { Claimant, is_reported }
import ./remark { Remark }

pub fn match_area_layer(basket: Basket, layer: Layer, tolerance: Length) -> Findings {
  spec in_layer = matching.match_areas(
    basket.boundaries.get(line_table_name(layer.owner, layer.owner.attributes[layer.column]))
      else [],
    claimants_of(basket.records.get(layer.owner.name) else Records(), layer.column),
    tolerance,
    layer.lines.max_overlap,
    layer.shown,
  )

  claim identical(result.shapes, in_layer.shapes)
  claim every problem in in_layer.problems { result.problems.has(problem) }

  // A record has a parcel or is reported, unless it has no point and needs none.
  claim if basket.records.get(layer.owner.name) is some(records) {
    every id, record in records {
      result.shapes.has(id)
        or is_reported(record.line, result.problems)
        or (point_of(record, layer.column) is none
          and layer.owner.attributes.get(layer.column)?.is_optional == true)
    }
  }

  claim every id, _ in result.shapes { basket.records.get(layer.owner.name)?.has(id) == true }

  attribute = layer.owner.attributes[layer.column]
  records = basket.records.get(layer.owner.name) else Records()
  claimants = claimants_of(records, layer.column)
  boundaries = basket.boundaries.get(line_table_name(layer.owner, attribute)) else []
  var matched =
    matching.match_areas(boundaries, claimants, tolerance, layer.lines.max_overlap, layer.shown)
  if not attribute.is_optional {
    matched.problems.append(missing_points(records, layer.column, attribute))
  }

  matched
}

spec fn point_of(record: Record, column: Int) -> Point? {
  if record.values.get(column) is some(:position(point, _)) { point } else { none }
}

fn claimants_of(records: Records, column: Int) -> List<Claimant> {
  claim every id, record in records {
    if point_of(record, column) is some(point) {
      result.has(Claimant { id, line: record.line, point })
    }
  }

  claim every claimant in result {
    records.get(claimant.id) is some(record) and point_of(record, column) == claimant.point
  }

  claim every j in 0..result.size, i in 0..j { result[i].id != result[j].id }

  var claimants = List<Claimant>()
  for id, record in records {
    invariant every claimant in claimants { not _rest.has(claimant.id) }

    if record.values[column] is :position(point, _) {
      claimants.push(Claimant { id, line: record.line, point })
    }
  }

  claimants
}

fn missing_points(records: Records, column: Int, attribute: Attribute) -> List<Remark> {
  claim every _, record in records {
    point_of(record, column) is not none or any problem in result { problem.line == record.line }
  }

  var problems = List<Remark>()
  for id, record in records {
    if record.values[column] is not :position(_, _) {
      message = "record {id} has no reference point for {attribute.name}"
      problems.push(Remark { line: record.line, message })
    }
  }

  problems
}
