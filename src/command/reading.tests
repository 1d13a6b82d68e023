// What the two files may hold, and how the rest is refused or reported by line.
import server/scenarios { CommandResult, run_command, write_file }
import /src/deliveries { box, line_table }
import /src/main { with_tool }
import /src/village
import ./running { outcome, properties, refused, run_changed, run_files, run_topic }
import ./samples { line_form, rights_table, with_kinds }

test "text may be in UTF-8 or Latin-1, and lines may end in CR LF" with scenarios {
  with_tool(() => {
    result = run_changed("Matte", "Mühle")
    expect result.stdout.contains(`"Obere Mühle"`)
    text = village.transfer_text().replace("Matte", "M#hle").replace("\n", "\r\n")
    write_file("t.itf", text.bytes.map(byte => if byte == '#' { u8(0xfc) } else { byte }))
    expect run_command("m.ili t.itf") == result
  })
}

test "a model's own special characters take the place of the usual ones" with scenarios {
  model_text = village.model_text()
    .replace("BLANK = DEFAULT", "BLANK = 0x7E")
    .replace("UNDEFINED = DEFAULT", "UNDEFINED = 63")
    .replace("CONTINUE = DEFAULT", "CONTINUE = 0x26")
  transfer = village.transfer_text()
    .replace("@", "?")
    .replace("\\", "&")
    .replace("101 Obere_Matte", "@ Obere~Mühle_2")
    .replace("\n", "\r\n")
  with_tool(() => {
    result = run_files(model_text, transfer)
    expect outcome(result) == ([(11, 1801.0197), (12, 1320.4405), (13, 78.5398)], [])
    expect result.stdout.contains(`Nummer":"@","Liegenschaft_von.Flurname":"Obere Mühle_2"`)
    expect result.stdout.contains(`Nummer":"102","Liegenschaft_von.Flurname":null`)
  })
}

test "a reference is followed one step, and one that's broken costs no parcel" with scenarios {
  tables = "TABLE N = Name: TEXT*12; Vor: OPTIONAL -> N; NO IDENT END N;"
    + " TABLE P = Von: -> N; G: AREA {line_form}; NO IDENT END P;"
  rows = "TABL N;OBJE 1 a 2;OBJE 2 b @;ETAB;TABL P;OBJE 0 1 5 5;OBJE 1 9 15 5;ETAB;"
    + line_table("P_G", [";{box(0, 0, 10, 10)}", ";{box(10, 0, 20, 10)}"])
  with_tool(() => {
    result = run_topic(tables, rows)
    expect outcome(result).1 == ["10: Von refers to record 9 of N, which isn't there"]
    expect properties(result.stdout) == [
      "_layer:L.P.G,_id:0,_area:100.0000,Von:1,Von.Name:a,Von.Vor:2,G:[5,5]",
      "_layer:L.P.G,_id:1,_area:100.0000,Von:9,G:[15,5]",
    ]
  })
}

test "lost heights and a POLYLINE are reported, but aren't problems" with scenarios {
  form = "WITH (STRAIGHTS, ARCS) VERTEX COORD3 0 0 0 9 9 9"
  tables = "TABLE P = G: AREA {form};\nWeg: POLYLINE {form}; NO IDENT END P;"
  ring = "{box(0, 0, 10, 10).replace(";", " 412.5;")} 412.5"
  rows =
    line_table("P_G", [";{ring}"]) + "TABL P;OBJE 0 5 5 413.25;STPT 1 1 4;LIPT 9 9 4;ELIN;ETAB;"
  with_tool(() => {
    result = run_topic(tables, rows)
    expect result.exit_code == 0
    expect properties(result.stdout) == ["_layer:L.P.G,_id:0,_area:100.0000,G:[5,5,413.25]"]
    expect result.stderr
      == "m.ili:1: unsupported: P.G has heights, which its boundaries lose\n"
        + "m.ili:2: unsupported: P.Weg is a POLYLINE, which isn't written\n"
  })
}

test "a construct that can be skipped is reported, and the run goes on" with scenarios {
  with_tool(() => {
    expected = run_command("m.ili t.itf").stdout
    write_file("m.ili", village.model_text().replace("FORMAT", "VIEW Village END Village. FORMAT"))
    expect run_command("m.ili t.itf") == CommandResult {
      stdout: expected,
      stderr: "m.ili:34: unsupported: the VIEW section is skipped\n",
    }
  })
}

test "what can't be read is refused, and nothing is written" with scenarios {
  with_tool(() => {
    expect run_command("x t.itf") == refused(`itf-parcels: "x": no such file or folder`)
    expect run_command("t.itf m.ili") == refused("t.itf:1: expected 'TRANSFER', but found 'SCNT'")
    expect run_command("m.ili t.itf --tolerance 2mm")
      == refused("itf-parcels: --tolerance needs a length in metres, such as 0.002")
    expect run_command("m.ili t.itf --layer Roads")
      == refused("itf-parcels: there's no layer Roads, only Liegenschaften.Liegenschaft.Geometrie")
    expect run_changed("OBJE 4 @", "EDGE 4") == refused("t.itf:32: unsupported: the EDGE record")
    expect run_changed("OBJE 11", "PERI x\nOBJE 11")
      == refused("t.itf:40: unsupported: the PERI record")

    write_file("m.ili", village.model_text().replace("AREA", "POLYLINE"))
    expect run_command("m.ili t.itf") == refused(
      "itf-parcels: the model has no AREA or SURFACE attribute, so there's nothing to assemble"
    )
  })
}

test "a line's value that doesn't fit its type is refused, with the option or without"
    with scenarios {
  with_tool(() => {
    for options in ["", "--line-attributes"] {
      expect run_changed("OBJE 4 @", "OBJE 4 2", options)
        == refused("t.itf:32: '2' isn't a code from 0 to 1, for Linienart")
    }
  })
}

test "a table that's declared twice is refused, even if it has no layer" with scenarios {
  tables = "{rights_table}\nTABLE Q = Name: TEXT*12; NO IDENT END Q;\nTABLE Q = Flur: TEXT*12; NO IDENT END Q;"
  with_tool(() => {
    expect run_topic(tables, "") == refused("m.ili:3: the table Q is declared twice")
  })
}

test "two surfaces whose line tables would have one name are refused, whichever is chosen"
    with scenarios {
  tables = "TABLE A_B = C: SURFACE {line_form}; NO IDENT END A_B; {rights_table}\n"
    + "TABLE A =\nB_C: OPTIONAL SURFACE {line_form}; NO IDENT END A;"
  rows = "TABL A_B;OBJE 1;ETAB;{line_table("A_B_C", ["1;{box(0, 0, 5, 5)}"])}TABL A;OBJE 1;ETAB;"
  with_tool(() => {
    for options in ["", "--layer L.A_B", "--layer L.R"] {
      expect run_topic(tables, rows, options) == refused(
        "m.ili:3: the line table of A.B_C and the line table of A_B.C are both named A_B_C"
      )
    }
  })
}

test "two AREAs can't share a line table either, nor can one have a declared table's name"
    with scenarios {
  first = "TABLE A_B = C: AREA {with_kinds}; NO IDENT END A_B;\n"
  second = "TABLE A = B_C: AREA {with_kinds}; NO IDENT END A;\n"
  plain = "TABLE A_B_C = Nummer: TEXT*12; NO IDENT END A_B_C;\n"
  with_tool(() => {
    for (tables, both) in [
      (first + second, "the line table of A.B_C and the line table of A_B.C"),
      (first + plain, "the table A_B_C and the line table of A_B.C"),
      (plain + first, "the line table of A_B.C and the table A_B_C"),
    ] {
      expect run_topic(tables, "", "--line-attributes")
        == refused("m.ili:2: {both} are both named A_B_C")
    }
  })
}
