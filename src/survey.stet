// Assembles each chosen layer of a transfer, and collects the features and the problems.
import ./findings { Findings, Shape }
import ./geometry/plane { Length }
import ./interlis/transfer { Basket }
import ./interlis/values { Value }
import ./layers { Layer }
import ./parcels { match_area_layer }
import ./properties { properties_of }
import ./remark { Remark }
import ./surfaces { match_surface_layer }

// A parcel or a surface.
pub data Feature { layer: Text, id: Text, shape: Shape, properties: List<(Text, Value)> }

pub data Survey {
  features: List<Feature>,  // in the order of their records, for each topic and layer in turn
  problems: List<Remark>,   // by line of the transfer file
}

// Whether the survey has each feature and each problem that matching found in the layer.
spec fn has_all_of(found: Survey, layer: Layer, matched: Findings) -> Bool {
  (every id, shape in matched.shapes { has_feature(found.features, layer, id, shape) })
    and every problem in matched.problems { found.problems.has(problem) }
}

spec fn has_feature(features: [Feature], layer: Layer, id: Text, shape: Shape) -> Bool {
  any feature in features {
    feature.layer == layer.name and feature.id == id and identical(feature.shape, shape)
  }
}

spec fn is_from(feature: Feature, layer: Layer, matched: Findings) -> Bool {
  feature.layer == layer.name
    and matched.shapes.get(feature.id) is some(shape)
    and identical(feature.shape, shape)
}

pub fn survey(baskets: [Basket], layers: [Layer], tolerance: Length) -> Survey {
  claim every basket in baskets, layer in layers {
    if layer.topic == basket.topic.name {
      match_layer(basket, layer, tolerance) returns _
        and has_all_of(result, layer, match_layer(basket, layer, tolerance))
    }
  }

  claim every feature in result.features {
    any basket in baskets, layer in layers {
      layer.topic == basket.topic.name
        and match_layer(basket, layer, tolerance) returns _
        and is_from(feature, layer, match_layer(basket, layer, tolerance))
    }
  }

  var found = Survey { features: [], problems: [] }
  for basket in baskets {
    for layer in layers {
      if layer.topic == basket.topic.name { found.add_layer(basket, layer, tolerance) }
    }
  }

  // Two layers of one table find the same broken references, and the features on both sides of a
  // border lose the same LINEATTR values.
  found.problems.sort_by(problem => (problem.line, problem.message[..]))
  found.problems.dedup()
  found
}

fn Survey.add_layer(edit self, basket: Basket, layer: Layer, tolerance: Length) {
  spec all = match_layer(basket, layer, tolerance)
  claim match_layer(basket, layer, tolerance) returns _
  claim has_all_of(self, layer, all)
  claim every feature in @features {
    (any earlier in old @features { identical(feature, earlier) }) or is_from(feature, layer, all)
  }

  claim every feature in old @features {
    any kept in @features { identical(kept, feature) }
  }

  claim every problem in old @problems { @problems.has(problem) }

  var matched = match_layer(basket, layer, tolerance)
  @problems.extend(matched.problems)
  records = basket.records.get(layer.owner.name) else return
  for id, record in records {
    invariant every key, shape in all.shapes {
      if _rest.has(key) {
        matched.shapes.get(key) is some(left) and identical(left, shape)
      } else {
        has_feature(@features, layer, key, shape)
      }
    }

    invariant every key, left in matched.shapes {
      all.shapes.get(key) is some(shape) and identical(left, shape)
    }

    shape = matched.shapes.swap_remove(id) else continue
    properties = properties_of(record, layer.owner, basket, edit @problems)
    @features.push(Feature { layer: layer.name, id, shape, properties })
  }
}

fn match_layer(basket: Basket, layer: Layer, tolerance: Length) -> Findings {
  claim if layer.owner.attributes.get(layer.column)?.kind is some(:surface(_)) {
    identical(result, match_surface_layer(basket, layer, tolerance))
  } else {
    identical(result, match_area_layer(basket, layer, tolerance))
  }

  claim every id, _ in result.shapes { basket.records.get(layer.owner.name)?.has(id) == true }

  if layer.owner.attributes[layer.column].kind is :surface(_) {
    match_surface_layer(basket, layer, tolerance)
  } else {
    match_area_layer(basket, layer, tolerance)
  }
}
