import ./deliveries
import ./interlis/model
import ./interlis/transfer
import ./layers { layers_of }
import ./remark { Remark }
import ./village

test "geometry that's left out is reported by its line in the model" {
  form = "WITH (ARCS) VERTEX COORD3 0 0 0 9 9 9"
  kinds_used = "A: AREA {form};\nB: POLYLINE {form};\nC: SURFACE {form};"
  topic = "TOPIC T = TABLE U = {kinds_used} NO IDENT END U; TABLE Empty = {kinds_used} NO IDENT END Empty; END T."
  declared =
    model.read_model(village.model_text().replace("MODEL Village", "MODEL Village {topic}"))
  text = deliveries.transfer_text("Village", "T", "TABL U;OBJE 1 0 0 0;ELIN;ETAB;")
  baskets = transfer.read_transfer(text, declared, with_line_attributes: true)
  layers = layers_of(declared, with_line_attributes: false)
  expect omissions(baskets, layers) == [
    Remark { line: 7, message: "unsupported: U.A has heights, which its boundaries lose" },
    Remark { line: 8, message: "unsupported: U.B is a POLYLINE, which isn't written" },
    Remark { line: 9, message: "unsupported: U.C has heights, which its boundaries lose" },
  ]

  expect omissions(baskets, layers[..1]).map(remark => remark.line) == [7, 8]
  expect omissions(baskets, layers[1..]).map(remark => remark.line) == [8, 9]
  expect omissions(baskets, layers[2..]) == []
}
