// Layers are chosen by name, assembled apart, and written in the model's order.
import server/scenarios { run_command }
import /src/deliveries { box, line_table }
import /src/main { with_tool }
import ./running { properties, refused, run_topic }
import ./samples { cadastre_tables, field, line_form, pond }

fn one_parcel() -> Text {
  line_table("P_G", [";{field}"]) + "TABL P;OBJE 0 n0 10 10;ETAB;"
}

test "a layer that's named twice is written once, and each name has to choose one" with scenarios {
  with_tool(() => {
    expect run_command("--layer Liegenschaften m.ili t.itf --layer Liegenschaften.Liegenschaft")
      == run_command("m.ili t.itf")
    for names in ["Roads --layer Liegenschaften", "Liegenschaften --layer Roads"] {
      expect run_command("m.ili t.itf --layer {names}") == refused(
        "itf-parcels: there's no layer Roads, only Liegenschaften.Liegenschaft.Geometrie"
      )
    }
  })
}

test "layers of both kinds come in the model's order, and surfaces in their records'"
    with scenarios {
  rows = "TABL R;OBJE 2 1 r2;OBJE 1 1 r1;ETAB;"
    + line_table("R_G", [
      "1 @;STPT 5 5;LIPT 20 5;LIPT 20 20",
      "2 @;{box(15, 15, 40, 25)}",
      "1 @;STPT 5 5;LIPT 5 20;LIPT 20 20",
    ])
    + one_parcel()
    + "TABL N;OBJE 1 a;ETAB;"
    + line_table("N_Perimeter", ["1;{field}"])
  with_tool(() => {
    result = run_topic(cadastre_tables, rows)
    expect result.exit_code == 0 and result.stderr == ""
    expect properties(result.stdout) == [
      "_layer:L.N.Perimeter,_id:1,_area:900.0000,Name:a",
      "_layer:L.P.G,_id:0,_area:900.0000,Nummer:n0,G:[10,10]",
      "_layer:L.R.G,_id:2,_area:250.0000,Von:1,Von.Name:a,Nummer:r2",
      "_layer:L.R.G,_id:1,_area:225.0000,Von:1,Von.Name:a,Nummer:r1",
    ]
  })
}

test "chosen layers keep their order, and another's problems aren't reported" with scenarios {
  rows = "TABL N;OBJE 1 a;ETAB;{line_table("N_Perimeter", ["1;STPT 0 0;LIPT 30 0", "9;{pond}"])}"
    + "{one_parcel()}TABL R;OBJE 1 1 r1;ETAB;{line_table("R_G", ["1 @;{box(5, 5, 20, 20)}"])}"
  with_tool(() => {
    expect run_topic(cadastre_tables, rows).exit_code == 1
    result = run_topic(cadastre_tables, rows, "--layer L.R --layer L.P --layer L.R.G")
    expect result.exit_code == 0 and result.stderr == ""
    expect properties(result.stdout) == [
      "_layer:L.P.G,_id:0,_area:900.0000,Nummer:n0,G:[10,10]",
      "_layer:L.R.G,_id:1,_area:225.0000,Von:1,Von.Name:a,Nummer:r1",
    ]
  })
}

test "a table's layers are assembled apart, and its broken reference is reported once"
    with scenarios {
  tables = "TABLE R = Von: -> R; A: SURFACE {line_form}; B: AREA {line_form};"
    + " C: SURFACE {line_form}; NO IDENT END R;"
  rows =
    "TABL R;OBJE 1 9 5 5;ETAB;{line_table("R_B", [";{field}"])}{line_table("R_C", ["1;{pond}"])}"
  broken = "t.itf:5: Von refers to record 9 of R, which isn't there\n"
  with_tool(() => {
    result = run_topic(tables, rows)
    expect result.stderr
      == "{broken}t.itf:5: record 1 has no surface for A, since it has no lines\n"
    expect properties(result.stdout) == [
      "_layer:L.R.B,_id:1,_area:900.0000,Von:9,B:[5,5]",
      "_layer:L.R.C,_id:1,_area:100.0000,Von:9,B:[5,5]",
    ]

    expect run_topic(tables, rows, "--layer L.R.C").stderr == broken
  })
}
