// What the two files may hold, and how the rest is refused or reported by line.
import server/scenarios { CommandResult, run_command, write_file }
import /src/deliveries { box, line_table }
import /src/main { with_tool }
import /src/village
import ./running { refused, run_changed, run_topic }
import ./samples { line_form, rights_table, with_kinds }

test "text may be in UTF-8 or Latin-1, and lines may end in CR LF" with scenarios {
  with_tool(() => {
    result = run_changed("Matte", "Mühle")
    expect result.stdout.contains(`"Obere Mühle"`)
    text = village.transfer_text().replace("Matte", "M#hle").replace("\n", "\r\n")
    write_file("t.itf", text.bytes.map(byte => if byte == '#' { u8(0xfc) } else { byte }))
    expect run_command("m.ili t.itf") == result
  })
}

test "a construct that can be skipped is reported, and the run goes on" with scenarios {
  with_tool(() => {
    expected = run_command("m.ili t.itf").stdout
    write_file("m.ili", village.model_text().replace("FORMAT", "VIEW Village END Village. FORMAT"))
    expect run_command("m.ili t.itf") == CommandResult {
      stdout: expected,
      stderr: "m.ili:34: unsupported: the VIEW section is skipped\n",
    }
  })
}

test "what can't be read is refused, and nothing is written" with scenarios {
  with_tool(() => {
    expect run_command("x t.itf") == refused(`itf-parcels: "x": no such file or folder`)
    expect run_command("t.itf m.ili") == refused("t.itf:1: expected 'TRANSFER', but found 'SCNT'")
    expect run_command("m.ili t.itf --tolerance 2mm")
      == refused("itf-parcels: --tolerance needs a length in metres, such as 0.002")
    expect run_command("m.ili t.itf --layer Roads")
      == refused("itf-parcels: there's no layer Roads, only Liegenschaften.Liegenschaft.Geometrie")
    expect run_changed("OBJE 4 @", "EDGE 4") == refused("t.itf:32: unsupported: the EDGE record")

    write_file("m.ili", village.model_text().replace("AREA", "POLYLINE"))
    expect run_command("m.ili t.itf") == refused(
      "itf-parcels: the model has no AREA or SURFACE attribute, so there's nothing to assemble"
    )
  })
}

test "a line's value that doesn't fit its type is refused, with the option or without"
    with scenarios {
  with_tool(() => {
    for options in ["", "--line-attributes"] {
      expect run_changed("OBJE 4 @", "OBJE 4 2", options)
        == refused("t.itf:32: '2' isn't a code from 0 to 1, for Linienart")
    }
  })
}

test "two surfaces whose line tables would have one name are refused, whichever is chosen"
    with scenarios {
  tables = "TABLE A_B = C: SURFACE {line_form}; NO IDENT END A_B; {rights_table}\n"
    + "TABLE A =\nB_C: OPTIONAL SURFACE {line_form}; NO IDENT END A;"
  rows = "TABL A_B;OBJE 1;ETAB;{line_table("A_B_C", ["1;{box(0, 0, 5, 5)}"])}TABL A;OBJE 1;ETAB;"
  with_tool(() => {
    for options in ["", "--layer L.A_B", "--layer L.R"] {
      expect run_topic(tables, rows, options) == refused(
        "m.ili:3: the line table of A.B_C and the line table of A_B.C are both named A_B_C"
      )
    }
  })
}

test "two AREAs can't share a line table either, nor can one have a declared table's name"
    with scenarios {
  first = "TABLE A_B = C: AREA {with_kinds}; NO IDENT END A_B;\n"
  second = "TABLE A = B_C: AREA {with_kinds}; NO IDENT END A;\n"
  plain = "TABLE A_B_C = Nummer: TEXT*12; NO IDENT END A_B_C;\n"
  with_tool(() => {
    for (tables, both) in [
      (first + second, "the line table of A.B_C and the line table of A_B.C"),
      (first + plain, "the table A_B_C and the line table of A_B.C"),
      (plain + first, "the line table of A_B.C and the table A_B_C"),
    ] {
      expect run_topic(tables, "", "--line-attributes")
        == refused("m.ili:2: {both} are both named A_B_C")
    }
  })
}
