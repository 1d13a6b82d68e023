import ./interlis/model
import ./village

test "a layer is chosen by whole parts of its name" {
  layer = layers_of(model.read_model(village.model_text()), with_line_attributes: false)[0]
  expect layer.is_named(
    each("Liegenschaften", "Liegenschaften.Liegenschaft", "Liegenschaften.Liegenschaft.Geometrie")
  )
  expect not layer.is_named(each("Liegenschaft", "Geometrie", ""))
}
