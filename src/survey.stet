// Assembles each chosen layer of a transfer, and collects the features and the problems.
import ./geometry/areas { Area }
import ./geometry/plane { Length }
import ./interlis/transfer { Basket }
import ./interlis/values { Value }
import ./layers { Layer }
import ./line_attributes { LineProperty }
import ./matching { Matching }
import ./parcels { match_area_layer }
import ./properties { properties_of }
import ./remark { Remark }
import ./surfaces { match_surface_layer }

// A parcel or a surface.
pub data Feature {
  layer: Text,
  id: Text,
  area: Area,
  properties: List<(Text, Value)>,
  line_properties: List<LineProperty> = [],
}

pub data Survey {
  features: List<Feature>,  // in the order of their records, for each topic and layer in turn
  problems: List<Remark>,   // by line of the transfer file
}

// Whether the survey has each feature and each problem that matching found in the layer.
spec fn has_all_of(found: Survey, layer: Layer, matched: Matching) -> Bool {
  (every id, area in matched.parcels { has_feature(found.features, layer, id, area) })
    and every problem in matched.problems { found.problems.has(problem) }
}

spec fn has_feature(features: [Feature], layer: Layer, id: Text, area: Area) -> Bool {
  any feature in features {
    feature.layer == layer.name and feature.id == id and identical(feature.area, area)
  }
}

spec fn is_from(feature: Feature, layer: Layer, matched: Matching) -> Bool {
  feature.layer == layer.name
    and matched.parcels.get(feature.id) is some(area)
    and identical(feature.area, area)
    and identical(feature.line_properties, matched.line_properties.get(feature.id) else [])
}

pub fn survey(baskets: [Basket], layers: [Layer], tolerance: Length) -> Survey {
  claim every basket in baskets, layer in layers {
    if layer.topic == basket.topic.name {
      match_layer(basket, layer, tolerance) returns _
        and has_all_of(result, layer, match_layer(basket, layer, tolerance))
    }
  }

  claim every feature in result.features {
    any basket in baskets, layer in layers {
      layer.topic == basket.topic.name
        and match_layer(basket, layer, tolerance) returns _
        and is_from(feature, layer, match_layer(basket, layer, tolerance))
    }
  }

  var found = Survey { features: [], problems: [] }
  for basket in baskets {
    for layer in layers {
      if layer.topic == basket.topic.name { found.add_layer(basket, layer, tolerance) }
    }
  }

  // Two layers of one table find the same broken references, and the features on both sides of a
  // border lose the same LINEATTR values.
  found.problems.sort_by(problem => (problem.line, problem.message[..]))
  found.problems.dedup()
  found
}

fn Survey.add_layer(edit self, basket: Basket, layer: Layer, tolerance: Length) {
  spec all = match_layer(basket, layer, tolerance)
  claim match_layer(basket, layer, tolerance) returns _
  claim has_all_of(self, layer, all)
  claim every feature in @features {
    (any earlier in old @features { identical(feature, earlier) }) or is_from(feature, layer, all)
  }

  claim every feature in old @features {
    any kept in @features { identical(kept, feature) }
  }

  claim every problem in old @problems { @problems.has(problem) }

  var matched = match_layer(basket, layer, tolerance)
  @problems.extend(matched.problems)
  records = basket.records.get(layer.owner.name) else return
  for id, record in records {
    invariant every key, area in all.parcels {
      if _rest.has(key) {
        matched.parcels.get(key) is some(left) and identical(left, area)
      } else {
        has_feature(@features, layer, key, area)
      }
    }

    invariant every key, left in matched.parcels {
      all.parcels.get(key) is some(area) and identical(left, area)
    }

    invariant every key: Text {
      if _rest.has(key) {
        identical(matched.line_properties.get(key), all.line_properties.get(key))
      }
    }

    area = matched.parcels.swap_remove(id) else continue
    properties = properties_of(record, layer.owner, basket, edit @problems)
    line_properties = matched.line_properties.swap_remove(id) else []
    @features.push(Feature { layer: layer.name, id, area, properties, line_properties })
  }
}

fn match_layer(basket: Basket, layer: Layer, tolerance: Length) -> Matching {
  claim if layer.owner.attributes.get(layer.column)?.kind is some(:surface(_)) {
    identical(result, match_surface_layer(basket, layer, tolerance))
  } else {
    identical(result, match_area_layer(basket, layer, tolerance))
  }

  claim every id, _ in result.parcels { basket.records.get(layer.owner.name)?.has(id) == true }

  if layer.owner.attributes[layer.column].kind is :surface(_) {
    match_surface_layer(basket, layer, tolerance)
  } else {
    match_area_layer(basket, layer, tolerance)
  }
}
