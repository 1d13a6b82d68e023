// These tests run the real main on a simulated machine. Those in command/ do too, with a file for
// each of the program's rules.
import json
import random
import server/scenarios { CommandResult, run_command, start_command, write_file }
import ./command/running { Written, features, outcome, properties, refused, run_changed, run_topic }
import ./command/samples {
  damage, field, line_form, marked_parcels, marked_rights, rights_table, with_kinds,
}
import ./deliveries { Polyline, box, line_table, line_text, record_table }
import ./geometry/boards { random_board }
import ./geometry/plane { Point, metre }
import ./geometry/segment { Segment }
import ./numbers
import ./village

// The machine starts with the example's model as m.ili, and its transfer as t.itf.
pub fn with_tool(scene: fn()) {
  (ili, itf) = (village.model_text(), village.transfer_text())
  scenarios.run(main, autostart: false, files: [("m.ili", ili.bytes), ("t.itf", itf.bytes)], scene)
}

// The arc between 101 and 102 cuts off 625 asin(0.8) - 300 m², and the hole has 25π m².
test "the example, whose points are a millimetre to either side of an arc" with scenarios {
  with_tool(() => {
    result = run_command("m.ili t.itf")
    expect result.exit_code == 0 and result.stderr == ""
    expect features(result.stdout) == [
      Written { id: 11, number: "101", area: 1801.0197, rings: 2 },
      Written { id: 12, number: "102", area: 1320.4405, rings: 1 },
      Written { id: 13, number: "103", area: 78.5398, rings: 1 },
    ]

    expect run_command("m.ili t.itf --layer Liegenschaften") == result
    expect run_command("m.ili t.itf --epsg 2056").stdout.contains("EPSG::2056")
  })
}

const two_plots = "STPT 0 0;LIPT 10 0;LIPT 20 0;LIPT 20 10;LIPT 10 10;LIPT 0 10;LIPT 0 0"

// The records 0 and 1 have these points.
fn run_marked(lines: [Text], points: (Str, Str) = ("5 5", "15 5")) -> CommandResult {
  records = "TABL P;OBJE 0 n0 {points.0};OBJE 1 n1 {points.1};ETAB;"
  run_topic(marked_parcels, line_table("P_G", lines) + records, "--line-attributes")
}

test "a disputed border is shown on both its parcels, if that's asked for" with scenarios {
  with_tool(() => {
    result = run_marked(["@;{two_plots}", "0;STPT 10 10;LIPT 10 0"])
    expect result.exit_code == 0 and result.stderr == ""
    expect properties(result.stdout) == [
      "_layer:L.P.G,_id:0,_area:100.0000,Nummer:n0,G:[5,5],G.Art:[[null,streitig,null,null]]",
      "_layer:L.P.G,_id:1,_area:100.0000,Nummer:n1,G:[15,5],G.Art:[[null,null,null,streitig]]",
    ]

    plain = result.stdout
      .replace(`,"G.Art":[[null,"streitig",null,null]]`, "")
      .replace(`,"G.Art":[[null,null,null,"streitig"]]`, "")
    expect run_command("m.ili t.itf") == CommandResult { stdout: plain }
  })
}

// Each feature's entries for Art, which is its last property.
fn kinds_shown(output: Str) -> List<Text> {
  properties(output).map(all => "{all.cut_text(".Art:").1 else ""}")
}

test "a line keeps its value when it's reversed, joined or repeats a point" with scenarios {
  with_tool(() => {
    result = run_marked([
      "1;STPT 20 0;LIPT 10 0;LIPT 0 0",
      "0;STPT 10.001 10;LIPT 10 0;LIPT 10 0",
      "@;STPT 0 0;LIPT 0 10;LIPT 10 10;LIPT 20 10;LIPT 20 0",
    ])
    expect result.exit_code == 0 and result.stderr == ""
    expect kinds_shown(result.stdout)
      == ["[[unvollstaendig,streitig,null,null]]", "[[unvollstaendig,null,null,streitig]]"]
  })
}

test "an arc has one entry, and a hole has a list of its own" with scenarios {
  lines: List<Text> = [
    "0;STPT 5 2;LIPT 10 2",
    "1;STPT 20 8;ARCP 21 4;LIPT 20 0",
    "@;STPT 10 2;LIPT 10 6;LIPT 5 6;LIPT 5 2",
    "@;STPT 20 0;LIPT 0 0;LIPT 0 8;LIPT 20 8",
  ]

  with_tool(() => {
    result = run_marked(lines, ("2 2", "7 4"))
    expect result.exit_code == 0 and result.stderr == ""
    expect kinds_shown(result.stdout) == [
      "[[null,unvollstaendig,null,null],[null,null,null,streitig]]", "[[streitig,null,null,null]]",
    ]
  })
}

test "each layer gets its own line attributes, even if all are null, or it has none"
    with scenarios {
  tables = "TABLE N = Name: TEXT*12; Perimeter: SURFACE {line_form}; NO IDENT END N; {marked_parcels} {marked_rights}"
  ring = box(0, 0, 10, 10)
  rows = "TABL N;OBJE 1 a;ETAB;{line_table("N_Perimeter", ["1;{ring}"])}"
    + "{line_table("P_G", ["@;{ring}"])}TABL P;OBJE 0 n0 5 5;ETAB;TABL R;OBJE 1 r1;ETAB;"
    + line_table("R_Umriss", [
      "1 0;STPT 0 10;LIPT 10 10",
      "1 @;STPT 0 10;LIPT 0 0;LIPT 10 0;LIPT 10 10",
    ])
  with_tool(() => {
    result = run_topic(tables, rows, "--line-attributes")
    expect result.exit_code == 0 and result.stderr == ""
    expect properties(result.stdout) == [
      "_layer:L.N.Perimeter,_id:1,_area:100.0000,Name:a",
      "_layer:L.P.G,_id:0,_area:100.0000,Nummer:n0,G:[5,5],G.Art:[[null,null,null,null]]",
      "_layer:L.R.Umriss,_id:1,_area:100.0000,Nummer:r1,Umriss.Art:[[null,null,streitig,null]]",
    ]
  })
}

test "a line's values are written as a record's, and its reference isn't followed" with scenarios {
  tables = "TABLE N = Name: TEXT*12; NO IDENT END N; " + marked_parcels.replace(
    "Art: OPTIONAL (streitig, unvollstaendig);",
    "Seit: OPTIONAL DATE; Art: (fest (Mauer, Zaun), streitig); Notiz: OPTIONAL TEXT*20;"
      + " Breite: [0.0 .. 9.9]; Akte: OPTIONAL -> N;",
  )
  lines = line_table("P_G", [
    `20200229 2 am_"Bach" 2.5 1;STPT 0 0;LIPT 10 0`,
    "@ 1 @ 0.1 9;STPT 10 0;LIPT 10 10;LIPT 0 10;LIPT 0 0",
  ])
  with_tool(() => {
    result = run_topic(
      tables,
      "TABL N;OBJE 1 a;ETAB;{lines}TABL P;OBJE 0 n0 5 5;ETAB;",
      "--line-attributes",
    )
    expect result.exit_code == 0 and result.stderr == ""
    expect result.stdout.contains(
      `"G":[5,5],"G.Seit":[["2020-02-29",null,null,null]],`
        + `"G.Art":[["streitig","fest.Zaun","fest.Zaun","fest.Zaun"]],`
        + `"G.Notiz":[["am \"Bach\"",null,null,null]],"G.Breite":[[2.5,0.1,0.1,0.1]],`
        + `"G.Akte":[["1","9","9","9"]]},"geometry"`
    )
  })
}

test "a line's value that doesn't fit its type is refused, with the option or without"
    with scenarios {
  with_tool(() => {
    for options in ["", "--line-attributes"] {
      expect run_changed("OBJE 4 @", "OBJE 4 2", options)
        == refused("t.itf:32: '2' isn't a code from 0 to 1, for Linienart")
    }
  })
}

test "a loose line's value isn't shown on the parcel that it touches" with scenarios {
  with_tool(() => {
    result = run_marked(["0;STPT 10 0;LIPT 13 2", "@;{two_plots}", "1;STPT 10 0;LIPT 10 10"])
    expect result.exit_code == 1
      and result.stderr.contains("t.itf:25: the reference point of record 1")
    expect kinds_shown(result.stdout) == ["[[null,unvollstaendig,null,null]]"]
  })
}

test "a value that another line overrules is reported once, unless it's undefined" with scenarios {
  border = "STPT 10 0;LIPT 10 10"
  with_tool(() => {
    result = run_marked(["1;{border}", "@;{border}", "0;{border}", "0;{border}", "@;{two_plots}"])
    expect kinds_shown(result.stdout)
      == ["[[null,streitig,null,null]]", "[[null,null,null,streitig]]"]
    expect result.exit_code == 1
    expect result.stderr
      == "t.itf:7: this segment's G.Art is 'unvollstaendig', but the same segment on line 15 has"
        + " 'streitig', which is written instead\n"
    expect run_command("m.ili t.itf").stderr == ""

    lines =
      line_table("R_Umriss", ["1 1;STPT 1 1;LIPT 2 1", "1 0;{box(1, 1, 2, 2)}", "1 @;{field}"])
    expect run_topic(marked_rights, "{lines}TABL R;OBJE 1 r;ETAB;", "--line-attributes").stderr
      == "t.itf:7: this segment's Umriss.Art is 'unvollstaendig', but the same segment on line 11"
        + " has 'streitig', which is written instead\n"
  })
}

test "a dispute that a neighbour's ring overrules is a problem" with scenarios {
  tables = marked_parcels.replace("streitig, unvollstaendig", "rechtskraeftig, streitig")
  rows = line_table("P_G", ["0;{box(0, 0, 10, 10)}", "1;{box(10, 0, 20, 10)}"])
    + "TABL P;OBJE 0 n0 5 5;OBJE 1 n1 15 5;ETAB;"
  with_tool(() => {
    result = run_topic(tables, rows, "--line-attributes")
    expect kinds_shown(result.stdout) == [
      "[[rechtskraeftig,rechtskraeftig,rechtskraeftig,rechtskraeftig]]",
      "[[streitig,streitig,streitig,rechtskraeftig]]",
    ]

    expect result.exit_code == 1
    expect result.stderr
      == "t.itf:17: this segment's G.Art is 'streitig', but the same segment on line 8 has"
        + " 'rechtskraeftig', which is written instead\n"

    plain = run_command("m.ili t.itf")
    expect plain.exit_code == 0 and plain.stderr == ""
  })
}

test "numbers that are equal don't disagree, however they're spelled" with scenarios {
  tables = marked_parcels.replace("(streitig, unvollstaendig)", "[0.00 .. 9.99]")
  rows = line_table("P_G", [
    "2.50;STPT 10 0;LIPT 10 10",
    "2.5;{box(10, 0, 20, 10)}",
    "@;{box(0, 0, 10, 10)}",
  ]) + "TABL P;OBJE 0 n0 5 5;OBJE 1 n1 15 5;ETAB;"
  with_tool(() => {
    result = run_topic(tables, rows, "--line-attributes")
    expect result.exit_code == 0 and result.stderr == ""
    expect kinds_shown(result.stdout) == ["[[null,2.5,null,null]]", "[[2.5,2.5,2.5,2.5]]"]
  })
}

// Types of LINEATTR, each with its undefined value and some others. Each of those is a list of the
// spellings that mean the same.
fn spelled_values() -> List<(Text, Text, List<List<Text>>)> {
  [
    ("[-9 .. 99]", "@", [["2.5", "2.50"], ["-2.5"], ["0", "-0", "0.00"], ["10", "10.0"], ["1"]]),
    ("TEXT*9", "@", [["2.5"], ["2.50"], ["a"], ["A"]]),
    ("COORD3 0 0 0 9 9 9", "@ @ @", [["1 2 3", "1 2 3.0"], ["1 2 30"], ["2 1 3"]]),
  ]
}

test "each value that a feature loses is a problem that names both values and lines" (seed: u64)
    with scenarios {
  var rng = random.new(seed)
  (kind, undefined, meanings) = rng.choice(spelled_values()) else panic("there are types")
  spellings = meanings.flat_map(same => same) + [undefined]
  given = List.filled_by(rng.between(1, 4), _ => spellings[rng.below(spellings.size)])

  // Each value is on a copy of the south side, and these are on lines 7, 11 and so on.
  lines = given.map(value => "{value};STPT 0 0;LIPT 30 0") + ["{undefined};{field}"]
  (layer, owner, record) = if rng.chance(0.5) { ("AREA", "", "5 5") } else { ("SURFACE", "1 ", "") }
  tables = "TABLE P = G: {layer} {line_form} LINEATTR = Art: OPTIONAL {kind}; END; NO IDENT END P;"
  rows = line_table("P_G", lines.map(line => "{owner}{line}")) + "TABL P;OBJE 1 {record};ETAB;"
  with_tool(() => {
    result = run_topic(tables, rows, "--line-attributes")
    shown = given.filter(value => value != undefined).min() else undefined
    entry: Text = if shown == undefined { "null" } else { shown.replace(" ", ",") }
    expect kinds_shown(result.stdout).map(all => all.replace("[", "").replace("]", ""))
      == ["{entry},null,null,null"]

    var expected = ""
    for at, value in given {
      if value == undefined or meanings.any(same => same.has(value) and same.has(shown)) {
        continue
      }

      winner = given.find(shown) else panic("what's shown was given")
      expected.add("t.itf:{7 + 4 * at}: this segment's G.Art is '{value}', but the same segment on")
      expected.add(" line {7 + 4 * winner} has '{shown}', which is written instead\n")
    }

    expect result.exit_code == if expected.is_empty() { 0 } else { 1 }
    expect result.stderr == expected
  })
}

test "each attribute of a border that's given twice is settled by itself" with scenarios {
  tables = marked_parcels.replace("Art:", "Notiz: OPTIONAL TEXT*9; Art:")
  lines = line_table("P_G", ["a @;STPT 0 0;LIPT 9 0;LIPT 0 9;LIPT 0 0", "@ 0;STPT 0 0;LIPT 9 0"])
  with_tool(() => {
    result = run_topic(tables, "{lines}TABL P;OBJE 0 n0 1 1;ETAB;", "--line-attributes")
    expect result.stderr == ""
    expect properties(result.stdout)[0].ends_with("G.Notiz:[[a,a,a]],G.Art:[[streitig,null,null]]")
  })
}

test "a surface shows no value from another record's line, or another section's" with scenarios {
  rows = "TABL R;OBJE 1 r;OBJE 2 r;ETAB;"
    + line_table("R_Umriss", ["2 0;{field}", "1 @;{field}", "9 0;{field}"])
    + "ETOP;TOPI L;TABL R;OBJE 1 r;ETAB;{line_table("R_Umriss", ["1 1;{field}.001"])}"
  with_tool(() => {
    expect kinds_shown(run_topic(marked_rights, rows, "--line-attributes").stdout)
      == ["null", "streitig", "unvollstaendig"].map(it => "[[{it},{it},{it},{it}]]")
  })
}

test "two surfaces whose line tables would have one name are refused, whichever is chosen"
    with scenarios {
  tables = "TABLE A_B = C: SURFACE {line_form}; NO IDENT END A_B; {rights_table}\n"
    + "TABLE A =\nB_C: OPTIONAL SURFACE {line_form}; NO IDENT END A;"
  rows = "TABL A_B;OBJE 1;ETAB;{line_table("A_B_C", ["1;{box(0, 0, 5, 5)}"])}TABL A;OBJE 1;ETAB;"
  with_tool(() => {
    for options in ["", "--layer L.A_B", "--layer L.R"] {
      expect run_topic(tables, rows, options) == refused(
        "m.ili:3: the line table of A.B_C and the line table of A_B.C are both named A_B_C"
      )
    }
  })
}

test "two AREAs can't share a line table either, nor can one have a declared table's name"
    with scenarios {
  first = "TABLE A_B = C: AREA {with_kinds}; NO IDENT END A_B;\n"
  second = "TABLE A = B_C: AREA {with_kinds}; NO IDENT END A;\n"
  plain = "TABLE A_B_C = Nummer: TEXT*12; NO IDENT END A_B_C;\n"
  with_tool(() => {
    for (tables, both) in [
      (first + second, "the line table of A.B_C and the line table of A_B.C"),
      (first + plain, "the table A_B_C and the line table of A_B.C"),
      (plain + first, "the line table of A_B.C and the table A_B_C"),
    ] {
      expect run_topic(tables, "", "--line-attributes")
        == refused("m.ili:2: {both} are both named A_B_C")
    }
  })
}

// The segments of each ring of a feature's `curves`.
fn rings_in(curves: Str) -> List<Polyline> {
  curves.split_text("COMPOUNDCURVE(").list()[1..].map(ring => {
    ring.split('(').list()[1..].map(part => {
      points = part.cut(')').0.split(',').map(point_in)
      through: Point? = if points.size == 3 { points[1] } else { none }
      Segment { start: points[0], through, end: points[points.size - 1] }
    })
  })
}

fn point_in(text: Str) -> Point {
  [x, y] = text.words().filter_map(numbers.parse_metres) else panic("a point has two numbers")
  Point { x, y }
}

// A model of which drawn segments run along a written one. It goes by distances alone.
fn is_drawn_along(drawn: Segment, written: Segment) -> Bool {
  reach = 0.0021 * F64(metre)
  if not written.ends().all(end => drawn.ends().any(it => plane.distance(it, end) < reach)) {
    return false
  }

  if drawn.through == written.through { return true }
  through = drawn.through else return false
  off_chord = F64(plane.cross(written.start, written.end, through).abs())
    / plane.distance(written.start, written.end)
  written.through is none and off_chord < reach
}

data Named { name: Text?, line: Polyline }

// The lines are both those of an AREA and of one record's SURFACE, in any order and direction.
fn run_named(named: [Named], points: [Point], edit rng: random.Rng) -> CommandResult {
  form = "{line_form} LINEATTR = Name: OPTIONAL TEXT*9; END"
  tables = "TABLE P = G: AREA {form}; NO IDENT END P; TABLE R = G: SURFACE {form}; NO IDENT END R;"
  var lines =
    named.map(it => "{it.name else "@"};{line_text(deliveries.shuffled([it.line], edit rng)[0])}")
  rng.shuffle(edit lines)
  rows = line_table("P_G", lines)
    + record_table("P", points.map(numbers.point_text))
    + "TABL R;OBJE 1;ETAB;{line_table("R_G", lines.map(line => "1 {line}"))}"
  run_topic(tables, rows, "--line-attributes")
}

fn without_names(output: Str) -> List<Text> {
  output.lines().map(row => {
    (before, some(rest)) = row.cut_text(`,"G.Name":`) else return "{row}"
    "{before}}{rest.cut('}').1 else ""}"
  })
}

test "each entry is from a line that's drawn there, and nothing else changes" (seed: u64)
    with scenarios {
  set_time_limit(120s)
  var rng = random.new(seed)
  board = if rng.chance(0.5) { random_board(edit rng) } else { boards.random_surface(edit rng) }
  points = board.regions().map(region => board.centre(region.keys()[0]))
  var segments = board.lines() + board.lines().filter(_ => rng.chance(0.2))
  is_damaged = rng.chance(0.3)
  if is_damaged { damage(edit segments, board, edit rng) }
  var lines = deliveries.chained(segments, edit rng)
  deliveries.open_gaps(edit lines, rng.below(2), edit rng)
  named = lines.map(line => Named {
    name: if rng.chance(0.7) { "n{rng.below(999)}" } else { none },
    line,
  })

  with_tool(() => {
    result = run_named(named, points, edit rng)
    plain = run_command("m.ili t.itf")
    expect without_names(result.stdout).join("\n") + "\n" == plain.stdout
    expect result.exit_code == if result.stderr.contains("G.Name") { 1 } else { plain.exit_code }
    expect outcome(result).1.filter(report => not report.contains("G.Name")) == outcome(plain).1
    expect run_named(named, points, edit rng).stdout == result.stdout

    for feature in json.parse(result.stdout).at("features").items() {
      rings = rings_in(feature.at("curves").text())
      entries = feature.at("properties").at("G.Name").decode<List<List<Text?>>>()
      expect entries.map(ring => ring.size) == rings.map(ring => ring.size)
      for r, ring in rings {
        for i, written in ring {
          names = named
            .filter(it => it.line.any(drawn => is_drawn_along(drawn, written)))
            .map(it => it.name)
          expect names.has(entries[r][i])

          // Damage can leave a line just beside a border, which the model can't tell from a copy.
          expect is_damaged or entries[r][i] == names.filter_map(name => name).min()
        }
      }
    }
  })
}

test "text may be in UTF-8 or Latin-1, and lines may end in CR LF" with scenarios {
  with_tool(() => {
    result = run_changed("Matte", "Mühle")
    expect result.stdout.contains(`"Obere Mühle"`)
    text = village.transfer_text().replace("Matte", "M#hle").replace("\n", "\r\n")
    write_file("t.itf", text.bytes.map(byte => if byte == '#' { u8(0xfc) } else { byte }))
    expect run_command("m.ili t.itf") == result
  })
}

test "a construct that can be skipped is reported, and the run goes on" with scenarios {
  with_tool(() => {
    expected = run_command("m.ili t.itf").stdout
    write_file("m.ili", village.model_text().replace("FORMAT", "VIEW Village END Village. FORMAT"))
    expect run_command("m.ili t.itf") == CommandResult {
      stdout: expected,
      stderr: "m.ili:34: unsupported: the VIEW section is skipped\n",
    }
  })
}

test "what can't be read is refused, and nothing is written" with scenarios {
  with_tool(() => {
    expect run_command("x t.itf") == refused(`itf-parcels: "x": no such file or folder`)
    expect run_command("t.itf m.ili") == refused("t.itf:1: expected 'TRANSFER', but found 'SCNT'")
    expect run_command("m.ili t.itf --tolerance 2mm")
      == refused("itf-parcels: --tolerance needs a length in metres, such as 0.002")
    expect run_command("m.ili t.itf --layer Roads")
      == refused("itf-parcels: there's no layer Roads, only Liegenschaften.Liegenschaft.Geometrie")
    expect run_changed("OBJE 4 @", "EDGE 4") == refused("t.itf:32: unsupported: the EDGE record")

    write_file("m.ili", village.model_text().replace("AREA", "POLYLINE"))
    expect run_command("m.ili t.itf") == refused(
      "itf-parcels: the model has no AREA or SURFACE attribute, so there's nothing to assemble"
    )
  })
}

test "a reader that goes away ends the tool with 141" with scenarios {
  with_tool(() => {
    process = start_command("m.ili t.itf")
    process.close_output()
    expect process.wait_for_exit(1m) == 141
  })
}
