import ./geometry/shapes { at }
import ./interlis/model
import ./layers { layers_of }
import ./village

fn survey_of(model_text: Str, transfer_text: Str) -> Survey {
  declared = model.read_model(model_text)
  baskets = transfer.read_transfer(transfer_text, declared, with_line_attributes: true)
  survey(baskets, layers_of(declared, with_line_attributes: false), 0)
}

test "a parcel has its own attributes, and those of the record that it refers to" {
  found = survey_of(village.model_text(), village.transfer_text())
  expect found.problems == []
  expect found.features.map(feature => feature.id) == ["11", "12", "13"]
  expect found.features[2].properties == [
    ("Liegenschaft_von", :text("3")),
    ("Liegenschaft_von.Nummer", :text("103")),
    ("Liegenschaft_von.Flurname", :text("Beim Brunnen")),
    ("Liegenschaft_von.Gueltigkeit", :text("streitig")),
    ("Liegenschaft_von.Eintrag", :text("2024-01-15")),
    ("Geometrie", :position(at(2_600_020, 1_200_020), none)),
    ("Flaechenmass", :number("79")),
  ]
}

test "a broken reference is reported, and its parcel is kept" {
  found = survey_of(village.model_text(), village.transfer_text().replace("OBJE 13 3", "OBJE 13 9"))
  expect found.features.size == 3
  expect found.problems == [
    Remark {
      line: 42,
      message: "Liegenschaft_von refers to record 9 of Grundstueck, which isn't there",
    },
  ]
}

test "a record needs a reference point, unless its area is optional" {
  text = village.transfer_text().replace("OBJE 13", "OBJE 14 3 @ @ 5\nOBJE 13")
  expect survey_of(village.model_text(), text).problems
    == [Remark { line: 42, message: "record 14 has no reference point for Geometrie" }]
  expect survey_of(village.model_text().replace(": AREA", ": OPTIONAL AREA"), text).problems == []
}

test "each TOPI section is assembled by itself" {
  text = village.transfer_text()
  section = text[(text.find_bytes("TOPI") else 0)..(text.find_bytes("EMOD") else 0)]
  found = survey_of(village.model_text(), text.replace(section, section.repeat(2)))
  expect found.problems == [] and found.features.size == 6
}
