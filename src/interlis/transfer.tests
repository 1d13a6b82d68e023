import /src/deliveries { transfer_text }
import /src/geometry/shapes { arc, straight }
import /src/remark { Remark }
import /src/village

fn read_by(model_text: Str, source: Str) -> List<Basket> {
  read_transfer(source, model.read_model(model_text), with_line_attributes: true)
}

// The remark that the example gets once `before` is replaced in it.
fn refusal(before: Str, after: Str) -> Text {
  source = village.transfer_text().replace(before, after)
  _ = read_by(village.model_text(), source) catch remark {
    return "{remark.line}: {remark.message}"
  }

  ""
}

test "the example's records and boundaries" {
  [basket] =
    read_by(village.model_text(), village.transfer_text()) else panic("expected one basket")
  expect basket.records.get("Grundstueck")?.get("3")?.values
    == [:text("103"), :text("Beim Brunnen"), :text("streitig"), :text("2024-01-15")]

  lines = basket.boundaries.get("Liegenschaft_Geometrie") else panic("expected boundaries")
  expect lines.map(line => line.pieces.map(piece => piece.line))
    == [[16, 17, 18], [22, 24], [29], [34, 35, 36]]
  expect lines.map(line => line.values)
    == [[:undefined], [:text("unvollstaendig")], [:text("streitig")], [:undefined]]
  expect lines[2].pieces[0].segment
    == arc(2_600_040, 1_200_040, 2_600_050, 1_200_020, 2_600_040, 1_200_000)
}

test "polylines, surfaces, heights and a repeated topic" {
  form = "WITH (STRAIGHTS, ARCS) VERTEX COORD3 0 0 0 9 9 9"
  topic =
    "TOPIC T = TABLE A = One: POLYLINE {form}; Two: OPTIONAL POLYLINE {form}; S: SURFACE {form};"
      + " N: [0..9]; NO IDENT END A; END T."
  model_text = village.model_text().replace("MODEL Village", "MODEL Village {topic}")
  rows = "TABL A;OBJE a 7;STPT 0 0 0;ARCP 1 1;LIPT 2 0 0;ELIN;ELIN;ETAB;"
    + "TABL A_S;OBJE 1 a;STPT 0 0 5;LIPT 3 0 5;ELIN;ETAB;ETOP;TOPI T;"
  baskets = read_by(model_text, transfer_text("Village", "T", rows))
  expect baskets.size == 2
  expect baskets[0].records.get("A")?.get("a")?.values
    == [:undefined, :undefined, :undefined, :number("7")]
  expect baskets[0].surface_lines.get("A_S") == [
    SurfaceLine {
      owner: "a",
      line: 13,
      boundary: Line { pieces: [Piece { segment: straight(0, 0, 3, 0), line: 15 }], values: [] },
    },
  ]
}

// Reads these tables by the example's model, with a SURFACE in place of its AREA.
fn with_surface(tables: Str) -> List<Basket> {
  read_by(
    village.model_text().replace("AREA", "SURFACE"),
    transfer_text("Village", "Liegenschaften", "{tables};"),
  )
}

test "a surface's line keeps its record's id, and one that's undefined is no line" {
  rows = "TABL Liegenschaft_Geometrie;OBJE 1 a 0;ELIN;OBJE 2 @ 1;STPT 0 0;LIPT 1 1;ELIN;"
    + "OBJE 3 b_c @;STPT 0 0;LIPT 0 0;ELIN;ETAB"
  [lines] = with_surface(rows)[0].surface_lines.values() else panic("expected one line table")
  expect lines.map(it => (it.owner, it.line, it.boundary.pieces.size))
    == [(none, 7, 1), ("b_c", 11, 0)]
  expect lines.map(it => it.boundary.values) == [[:text("unvollstaendig")], [:undefined]]
  expect with_surface("{rows};{rows}") fails Remark { line: 16, .. }
  expect with_surface(rows.replace("OBJE 2 @", "OBJE 2")) fails Remark { line: 7, .. }
}

test refusal {
  "SCNT", "<?xml"                             => "1: unsupported: an XML transfer, as in INTERLIS 2"
  "MODL Village", "MODL Town"                 => "5: this is data for the model Town, but the model file has Village"
  "TOPI Liegenschaften", "TOPI Roads"         => "6: the model has no topic Roads"
  "TABL Grundstueck", "TABL Plot"             => "7: the topic Liegenschaften has no table Plot"
  "TABL Liegenschaft\n", "TABL Grundstueck\n" => "39: the table Grundstueck comes twice in this topic"
  "OBJE 12", "OBJE 11"                        => "41: the id 11 is already used on line 40"
  "OBJE 12", "PERI 12"                        => "41: unsupported: the PERI record"
  "ARCP 2600050", "CLOT 2600050"              => "29: expected LIPT, but found 'CLOT'"
  "LIPT 2600025", "ARCP 2600025"              => "23: expected LIPT, but found 'ARCP'"
  "LIPT 2600025.000", "LIPT"                  => "23: LIPT needs 2 fields here, but has 1"
  "LIPT 2600025.000", "LIPT x"                => "23: 'x 1200020.000' isn't a point with up to 9 decimals, within 1e9 of the origin"
  "ENDE", "ENDE\nSCNT"                        => "47: expected nothing after ENDE, but found 'SCNT'"
}

test "a file that's cut short is refused" {
  lines = village.transfer_text().lines().map(line => "{line}")
  expect read_by(village.model_text(), lines[..each(0..46)].join("\n")) fails
}
