// Turns the records of each table that has an AREA or a SURFACE attribute into parcels. A surface
// is written in the same form, so from here on it counts as a parcel too.
import ./geometry/areas { Area }
import ./geometry/plane { Length, Point }
import ./interlis/kinds { Attribute }
import ./interlis/model { line_table_name }
import ./interlis/transfer { Basket, Record, Records }
import ./interlis/values { Value }
import ./layers { Layer }
import ./line_attributes { LineProperty }
import ./matching { Claimant, Matching, is_reported }
import ./properties { properties_of }
import ./remark { Remark }
import ./surfaces

pub data Parcel {
  layer: Text,
  id: Text,
  area: Area,
  properties: List<(Text, Value)>,
  line_properties: List<LineProperty> = [],
}

pub data Survey {
  parcels: List<Parcel>,   // in the order of their records, for each topic and layer in turn
  problems: List<Remark>,  // by line of the transfer file
}

// Whether the survey has each parcel and each problem that matching found in the layer.
spec fn has_all_of(found: Survey, layer: Layer, matched: Matching) -> Bool {
  (every id, area in matched.parcels { has_parcel(found.parcels, layer, id, area) })
    and every problem in matched.problems { found.problems.has(problem) }
}

spec fn has_parcel(parcels: [Parcel], layer: Layer, id: Text, area: Area) -> Bool {
  any parcel in parcels {
    parcel.layer == layer.name and parcel.id == id and identical(parcel.area, area)
  }
}

spec fn is_from(parcel: Parcel, layer: Layer, matched: Matching) -> Bool {
  parcel.layer == layer.name
    and matched.parcels.get(parcel.id) is some(area)
    and identical(parcel.area, area)
    and identical(parcel.line_properties, matched.line_properties.get(parcel.id) else [])
}

pub fn survey(baskets: [Basket], layers: [Layer], tolerance: Length) -> Survey {
  claim every basket in baskets, layer in layers {
    if layer.topic == basket.topic.name {
      match_layer(basket, layer, tolerance) returns _
        and has_all_of(result, layer, match_layer(basket, layer, tolerance))
    }
  }

  claim every parcel in result.parcels {
    any basket in baskets, layer in layers {
      layer.topic == basket.topic.name
        and match_layer(basket, layer, tolerance) returns _
        and is_from(parcel, layer, match_layer(basket, layer, tolerance))
    }
  }

  var found = Survey { parcels: [], problems: [] }
  for basket in baskets {
    for layer in layers {
      if layer.topic == basket.topic.name { found.add_layer(basket, layer, tolerance) }
    }
  }

  // Two layers of one table find the same broken references, and the parcels on both sides of a
  // border lose the same LINEATTR values.
  found.problems.sort_by(problem => (problem.line, problem.message[..]))
  found.problems.dedup()
  found
}

fn Survey.add_layer(edit self, basket: Basket, layer: Layer, tolerance: Length) {
  spec all = match_layer(basket, layer, tolerance)
  claim match_layer(basket, layer, tolerance) returns _
  claim has_all_of(self, layer, all)
  claim every parcel in @parcels {
    (any earlier in old @parcels { identical(parcel, earlier) }) or is_from(parcel, layer, all)
  }

  claim every parcel in old @parcels {
    any kept in @parcels { identical(kept, parcel) }
  }

  claim every problem in old @problems { @problems.has(problem) }

  var matched = match_layer(basket, layer, tolerance)
  @problems.extend(matched.problems)
  records = basket.records.get(layer.owner.name) else return
  for id, record in records {
    invariant every key, area in all.parcels {
      if _rest.has(key) {
        matched.parcels.get(key) is some(left) and identical(left, area)
      } else {
        has_parcel(@parcels, layer, key, area)
      }
    }

    invariant every key, left in matched.parcels {
      all.parcels.get(key) is some(area) and identical(left, area)
    }

    invariant every key: Text {
      if _rest.has(key) {
        identical(matched.line_properties.get(key), all.line_properties.get(key))
      }
    }

    area = matched.parcels.swap_remove(id) else continue
    properties = properties_of(record, layer.owner, basket, edit @problems)
    line_properties = matched.line_properties.swap_remove(id) else []
    @parcels.push(Parcel { layer: layer.name, id, area, properties, line_properties })
  }
}

fn match_layer(basket: Basket, layer: Layer, tolerance: Length) -> Matching {
  claim if layer.owner.attributes.get(layer.column)?.kind is some(:surface(_)) {
    identical(result, match_surface_layer(basket, layer, tolerance))
  } else {
    identical(result, match_area_layer(basket, layer, tolerance))
  }

  claim every id, _ in result.parcels { basket.records.get(layer.owner.name)?.has(id) == true }

  if layer.owner.attributes[layer.column].kind is :surface(_) {
    match_surface_layer(basket, layer, tolerance)
  } else {
    match_area_layer(basket, layer, tolerance)
  }
}

fn match_surface_layer(basket: Basket, layer: Layer, tolerance: Length) -> Matching {
  spec declared = layer.owner.attributes[layer.column]
  claim identical(
    result,
    surfaces.match_surfaces(
      basket.surface_lines.get(line_table_name(layer.owner, declared)) else [],
      basket.records.get(layer.owner.name) else Records(),
      declared,
      tolerance,
      layer.lines.max_overlap,
      layer.shown,
    ),
  )

  attribute = layer.owner.attributes[layer.column]
  records = basket.records.get(layer.owner.name) else Records()
  lines = basket.surface_lines.get(line_table_name(layer.owner, attribute)) else []
  surfaces.match_surfaces(
    lines, records, attribute, tolerance, layer.lines.max_overlap, layer.shown,
  )
}

fn match_area_layer(basket: Basket, layer: Layer, tolerance: Length) -> Matching {
  spec in_layer = matching.match_areas(
    basket.boundaries.get(line_table_name(layer.owner, layer.owner.attributes[layer.column]))
      else [],
    claimants_of(basket.records.get(layer.owner.name) else Records(), layer.column),
    tolerance,
    layer.lines.max_overlap,
    layer.shown,
  )

  claim identical(result.parcels, in_layer.parcels)
  claim identical(result.line_properties, in_layer.line_properties)
  claim every problem in in_layer.problems { result.problems.has(problem) }

  // A record has a parcel or is reported, unless it has no point and needs none.
  claim if basket.records.get(layer.owner.name) is some(records) {
    every id, record in records {
      result.parcels.has(id)
        or is_reported(record.line, result.problems)
        or (point_of(record, layer.column) is none
          and layer.owner.attributes.get(layer.column)?.is_optional == true)
    }
  }

  claim every id, _ in result.parcels { basket.records.get(layer.owner.name)?.has(id) == true }

  attribute = layer.owner.attributes[layer.column]
  records = basket.records.get(layer.owner.name) else Records()
  claimants = claimants_of(records, layer.column)
  boundaries = basket.boundaries.get(line_table_name(layer.owner, attribute)) else []
  var matched =
    matching.match_areas(boundaries, claimants, tolerance, layer.lines.max_overlap, layer.shown)
  if not attribute.is_optional {
    matched.problems.append(missing_points(records, layer.column, attribute))
  }

  matched
}

spec fn point_of(record: Record, column: Int) -> Point? {
  if record.values.get(column) is some(:position(point, _)) { point } else { none }
}

fn claimants_of(records: Records, column: Int) -> List<Claimant> {
  claim every id, record in records {
    if point_of(record, column) is some(point) {
      result.has(Claimant { id, line: record.line, point })
    }
  }

  claim every claimant in result {
    records.get(claimant.id) is some(record) and point_of(record, column) == claimant.point
  }

  claim every j in 0..result.size, i in 0..j { result[i].id != result[j].id }

  var claimants = List<Claimant>()
  for id, record in records {
    invariant every claimant in claimants { not _rest.has(claimant.id) }

    if record.values[column] is :position(point, _) {
      claimants.push(Claimant { id, line: record.line, point })
    }
  }

  claimants
}

fn missing_points(records: Records, column: Int, attribute: Attribute) -> List<Remark> {
  claim every _, record in records {
    point_of(record, column) is not none or any problem in result { problem.line == record.line }
  }

  var problems = List<Remark>()
  for id, record in records {
    if record.values[column] is not :position(_, _) {
      message = "record {id} has no reference point for {attribute.name}"
      problems.push(Remark { line: record.line, message })
    }
  }

  problems
}
