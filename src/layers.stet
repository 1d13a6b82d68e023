// Finds a model's layers, which are its AREA and SURFACE attributes.
import ./interlis/kinds { Attribute, Lines }
import ./interlis/model { Model, Table }

// One AREA or SURFACE attribute. Its lines are assembled apart from any other's.
pub data Layer {
  name: Text,  // as Topic.Table.Attribute
  topic: Text,
  owner: Table,
  column: Int,  // the attribute's position in its table
  lines: Lines,
  shown: List<Text>,  // its LINEATTR properties, as Geometrie.Linienart, if they were asked for
}

pub fn layers_of(model: Model, with_line_attributes: Bool) -> List<Layer> {
  // No AREA or SURFACE attribute is passed over.
  claim every topic in model.topics, owner in topic.tables, column, attribute in owner.attributes {
    if attribute.kind is :area(lines) | :surface(lines) {
      any layer in result {
        layer.topic == topic.name
          and layer.owner == owner
          and layer.column == column
          and layer.lines == lines
      }
    }
  }

  var layers = List<Layer>()
  for topic in model.topics {
    for owner in topic.tables {
      for column, attribute in owner.attributes {
        (:area(lines) | :surface(lines)) = attribute.kind else continue
        name = "{topic.name}.{owner.name}.{attribute.name}"
        shown: List<Text> = if with_line_attributes {
          line_property_names(attribute, lines)
        } else {
          []
        }

        layers.push(Layer { name, topic: topic.name, owner, column, lines, shown })
      }
    }
  }

  layers
}

fn line_property_names(attribute: Attribute, lines: Lines) -> List<Text> {
  lines.attributes.map(inner => "{attribute.name}.{inner.name}")
}

// A layer can be chosen by its topic, its topic and table, or its whole name.
pub fn Layer.is_named(self, name: Str) -> Bool { "{@name}.".starts_with("{name}.") }
