import random
import /src/village

// The remark that the example gets once `before` is replaced in it.
fn refusal(before: Str, after: Str) -> Text {
  _ = read_model(village.model_text().replace(before, after)) catch remark {
    return "{remark.line}: {remark.message}"
  }

  ""
}

test "the example's topics, tables and attributes" {
  model = read_model(village.model_text())
  expect model.name == "Village" and model.skipped == []
  expect model.coding == Coding { blank: "_", undefined: "@", continuation: "\\" }
  expect model.topics.map(topic => topic.name) == ["Liegenschaften"]
  expect model.topics[0].tables.map(
    declared => declared.attributes.map(attribute => attribute.name).join(" ")
  ) == ["Nummer Flurname Gueltigkeit Eintrag", "Liegenschaft_von Geometrie Flaechenmass"]
}

test "a model from DOS may end with a Ctrl-Z, as a transfer may" {
  source = village.model_text()
  expect read_model(source + each("\u{1a}", "\u{1a}\r\n")) == read_model(source)
}

test "a model may choose its special characters" {
  source = village.model_text()
    .replace("BLANK = DEFAULT", "BLANK = 0x7E")
    .replace("UNDEFINED = DEFAULT", "UNDEFINED = 63")
  expect read_model(source).coding == Coding { blank: "~", undefined: "?", continuation: "\\" }
}

test "a topic's own domain hides the model's, but not from the next topic" {
  table_of = "OPTIONAL TABLE T = A: Size; IDENT A, A; A; END T;"
  topics = "DOMAIN Size = DATE; TOPIC One = DOMAIN Size = TEXT*1; {table_of} END One. TOPIC Two = {table_of} END Two."
  model = read_model(village.model_text().replace("MODEL Village", "MODEL Village {topics}"))
  expect model.topics[..2].map(topic => topic.tables[0].attributes[0].kind) == [:text, :date]
}

test "sections that can be skipped are reported by line" {
  sections = "DERIVATIVES D TOPIC T = END T. END D.\nVIEW Village END Village.\nFORMAT"
  source =
    village.model_text().replace("FORMAT", sections).replace("CODE", "CODE FONT = // IBM //;")
  expect read_model(source).skipped == [
    Remark { line: 34, message: "unsupported: the DERIVATIVES section is skipped" },
    Remark { line: 35, message: "unsupported: the VIEW section is skipped" },
    Remark {
      line: 38,
      message: "unsupported: FONT is ignored, and text is read as UTF-8 or Latin-1",
    },
  ]
}

test refusal {
  "TRANSFER Village", "INTERLIS 2.3"                         => "1: unsupported: INTERLIS 2"
  "FREE", "FIX WITH LINESIZE = 80, TIDSIZE = 9"              => "34: unsupported: FORMAT FIX"
  "BLANK = DEFAULT", "BLANK = 32"                            => "37: unsupported: the character code 32, which isn't visible ASCII"
  "-> Grundstueck", "-> Plot"                                => "20: the topic Liegenschaften has no table Plot"
  "END Grundstueck", "END Plot"                              => "17: expected 'Grundstueck', but found 'Plot'"
  "Grundstueck", "Liegenschaft"                              => "19: the table Liegenschaft is declared twice"
  "END Village", "TOPIC Liegenschaften = END Liegenschaften" => "32: the topic Liegenschaften is declared twice"
  "END.", "END. MODEL"                                       => "39: expected the end of the file, but found 'MODEL'"
}

// Up to three of these names, which often spell each other when they're put together.
fn random_names(edit rng: random.Rng) -> List<Text> {
  var names: List<Text> = ["A", "B", "A_A", "A_B", "B_A", "A_B_A"]
  rng.shuffle(edit names)
  names[..rng.between(1, 3)]
}

test "a model is read just if a TABL row can mean only one thing in each topic" (seed: u64) {
  var rng = random.new(seed)
  var rows = List<Text>(), clash: (Int, Text)? = none
  for topic in ["One", "Two"] {
    rows.push("TOPIC {topic} =")
    var tables = List<(Int, Text)>()
    for name in random_names(edit rng) {
      rows.push("TABLE {name} =")
      tables.push((rows.size, name))
      for attribute in random_names(edit rng) {
        kind = rng.choice(["AREA", "SURFACE", "POLYLINE"]) else panic("there are kinds")
        rows.push("{attribute}: {kind} WITH (ARCS) VERTEX COORD2 0 0 9 9;")
        if kind != "POLYLINE" { tables.push((rows.size, "{name}_{attribute}")) }
      }

      rows.push("NO IDENT END {name};")
    }

    rows.push("END {topic}.")
    clash = clash
      else tables.first_where(((line, name)) => tables.any(it => it.0 < line and it.1 == name))
  }

  // The rows start on line 7.
  told = refusal("MODEL Village", "MODEL Village {rows.join("\n")}")
  if clash is some((line, name)) {
    expect told.starts_with("{6 + line}: ") and told.ends_with(" are both named {name}")
  } else {
    expect told == ""
  }
}
