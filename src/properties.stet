// Gives a feature the values of its record.
import ./interlis/kinds { Attribute }
import ./interlis/model { Table }
import ./interlis/transfer { Basket, Record }
import ./interlis/values { Value }
import ./remark { Remark }

// A record's own values, and those of the records that it refers to, named Reference.Attribute.
// Swiss models keep a parcel's number in such a record.
pub fn properties_of(
  record: Record,
  owner: Table,
  basket: Basket,
  edit problems: List<Remark>,
) -> List<(Text, Value)> {
  claim every problem in old problems { problems.has(problem) }

  var properties = List<(Text, Value)>()
  for column, attribute in owner.attributes {
    if not has_value(attribute) { continue }
    properties.push((attribute.name, record.values[column]))

    :reference(target_name) = attribute.kind else continue
    :text(id) = record.values[column] else continue
    target = basket.topic.table(target_name) else panic("the model's references were checked")
    linked = basket.records.get(target_name)?.get(id) else {
      message = "{attribute.name} refers to record {id} of {target_name}, which isn't there"
      problems.push(Remark { line: record.line, message })
      continue
    }

    for at, inner in target.attributes {
      if has_value(inner) {
        properties.push(("{attribute.name}.{inner.name}", linked.values[at]))
      }
    }
  }

  properties
}

fn has_value(attribute: Attribute) -> Bool { values.field_count(attribute.kind) > 0 }
