// Finds the geometry that the output leaves out.
import ./interlis/kinds { Attribute }
import ./interlis/transfer { Basket }
import ./layers { Layer }
import ./remark { Remark }

// Each is reported by its line in the model. A table with no records has none.
pub fn omissions(baskets: [Basket], layers: [Layer]) -> List<Remark> {
  var remarks = List<Remark>()
  for basket in baskets {
    for owner in basket.topic.tables {
      if basket.records.get(owner.name)?.size is none | some(0) { continue }
      chosen =
        layers.filter(layer => layer.topic == basket.topic.name and layer.owner.name == owner.name)
      if chosen.is_empty() { continue }
      for column, attribute in owner.attributes {
        what = omission(attribute, chosen.any(layer => layer.column == column)) else continue
        message = "unsupported: {owner.name}.{attribute.name} {what}"
        remarks.push_unique(Remark { line: attribute.line, message })
      }
    }
  }

  remarks
}

fn omission(attribute: Attribute, is_chosen: Bool) -> Text? {
  match attribute.kind {
    :polyline(_) => "is a POLYLINE, which isn't written"
    :area(lines) | :surface(lines) if is_chosen and lines.dimensions == 3 =>
      "has heights, which its boundaries lose"
    else => none
  }
}
