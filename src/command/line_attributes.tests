// Each straight and arc shows the LINEATTR values of a line that runs along it.
import json
import random
import server/scenarios { CommandResult, run_command }
import /src/deliveries { Polyline, box, line_table, line_text, record_table }
import /src/geometry/boards { random_board }
import /src/geometry/plane { Point, metre }
import /src/geometry/segment { Segment }
import /src/main { with_tool }
import /src/numbers
import ./running { outcome, properties, run_topic }
import ./samples { damage, field, line_form, marked_parcels, marked_rights }

pub const two_plots = "STPT 0 0;LIPT 10 0;LIPT 20 0;LIPT 20 10;LIPT 10 10;LIPT 0 10;LIPT 0 0"

// The records 0 and 1 have these points.
pub fn run_marked(lines: [Text], points: (Str, Str) = ("5 5", "15 5")) -> CommandResult {
  records = "TABL P;OBJE 0 n0 {points.0};OBJE 1 n1 {points.1};ETAB;"
  run_topic(marked_parcels, line_table("P_G", lines) + records, "--line-attributes")
}

// Each feature's entries for Art, which is its last property.
pub fn kinds_shown(output: Str) -> List<Text> {
  properties(output).map(all => "{all.cut_text(".Art:").1 else ""}")
}

// The segments of each ring of a feature's `curves`.
fn rings_in(curves: Str) -> List<Polyline> {
  curves.split_text("COMPOUNDCURVE(").list()[1..].map(ring => {
    ring.split('(').list()[1..].map(part => {
      points = part.cut(')').0.split(',').map(point_in)
      through: Point? = if points.size == 3 { points[1] } else { none }
      Segment { start: points[0], through, end: points[points.size - 1] }
    })
  })
}

fn point_in(text: Str) -> Point {
  [x, y] = text.words().filter_map(numbers.parse_metres) else panic("a point has two numbers")
  Point { x, y }
}

// A model of which drawn segments run along a written one. It goes by distances alone.
fn is_drawn_along(drawn: Segment, written: Segment) -> Bool {
  reach = 0.0021 * F64(metre)
  if not written.ends().all(end => drawn.ends().any(it => plane.distance(it, end) < reach)) {
    return false
  }

  if drawn.through == written.through { return true }
  through = drawn.through else return false
  off_chord = F64(plane.cross(written.start, written.end, through).abs())
    / plane.distance(written.start, written.end)
  written.through is none and off_chord < reach
}

data Named { name: Text?, line: Polyline }

// The lines are both those of an AREA and of one record's SURFACE, in any order and direction.
fn run_named(named: [Named], points: [Point], edit rng: random.Rng) -> CommandResult {
  form = "{line_form} LINEATTR = Name: OPTIONAL TEXT*9; END"
  tables = "TABLE P = G: AREA {form}; NO IDENT END P; TABLE R = G: SURFACE {form}; NO IDENT END R;"
  var lines =
    named.map(it => "{it.name else "@"};{line_text(deliveries.shuffled([it.line], edit rng)[0])}")
  rng.shuffle(edit lines)
  rows = line_table("P_G", lines)
    + record_table("P", points.map(numbers.point_text))
    + "TABL R;OBJE 1;ETAB;{line_table("R_G", lines.map(line => "1 {line}"))}"
  run_topic(tables, rows, "--line-attributes")
}

fn without_names(output: Str) -> List<Text> {
  output.lines().map(row => {
    (before, some(rest)) = row.cut_text(`,"G.Name":`) else return "{row}"
    "{before}}{rest.cut('}').1 else ""}"
  })
}

test "a disputed border is shown on both its parcels, if that's asked for" with scenarios {
  with_tool(() => {
    result = run_marked(["@;{two_plots}", "0;STPT 10 10;LIPT 10 0"])
    expect result.exit_code == 0 and result.stderr == ""
    expect properties(result.stdout) == [
      "_layer:L.P.G,_id:0,_area:100.0000,Nummer:n0,G:[5,5],G.Art:[[null,streitig,null,null]]",
      "_layer:L.P.G,_id:1,_area:100.0000,Nummer:n1,G:[15,5],G.Art:[[null,null,null,streitig]]",
    ]

    plain = result.stdout
      .replace(`,"G.Art":[[null,"streitig",null,null]]`, "")
      .replace(`,"G.Art":[[null,null,null,"streitig"]]`, "")
    expect run_command("m.ili t.itf") == CommandResult { stdout: plain }
  })
}

test "a line keeps its value when it's reversed, joined or repeats a point" with scenarios {
  with_tool(() => {
    result = run_marked([
      "1;STPT 20 0;LIPT 10 0;LIPT 0 0",
      "0;STPT 10.001 10;LIPT 10 0;LIPT 10 0",
      "@;STPT 0 0;LIPT 0 10;LIPT 10 10;LIPT 20 10;LIPT 20 0",
    ])
    expect result.exit_code == 0 and result.stderr == ""
    expect kinds_shown(result.stdout)
      == ["[[unvollstaendig,streitig,null,null]]", "[[unvollstaendig,null,null,streitig]]"]
  })
}

test "an arc has one entry, and a hole has a list of its own" with scenarios {
  lines: List<Text> = [
    "0;STPT 5 2;LIPT 10 2",
    "1;STPT 20 8;ARCP 21 4;LIPT 20 0",
    "@;STPT 10 2;LIPT 10 6;LIPT 5 6;LIPT 5 2",
    "@;STPT 20 0;LIPT 0 0;LIPT 0 8;LIPT 20 8",
  ]

  with_tool(() => {
    result = run_marked(lines, ("2 2", "7 4"))
    expect result.exit_code == 0 and result.stderr == ""
    expect kinds_shown(result.stdout) == [
      "[[null,unvollstaendig,null,null],[null,null,null,streitig]]", "[[streitig,null,null,null]]",
    ]
  })
}

test "each layer gets its own line attributes, even if all are null, or it has none"
    with scenarios {
  tables = "TABLE N = Name: TEXT*12; Perimeter: SURFACE {line_form}; NO IDENT END N; {marked_parcels} {marked_rights}"
  ring = box(0, 0, 10, 10)
  rows = "TABL N;OBJE 1 a;ETAB;{line_table("N_Perimeter", ["1;{ring}"])}"
    + "{line_table("P_G", ["@;{ring}"])}TABL P;OBJE 0 n0 5 5;ETAB;TABL R;OBJE 1 r1;ETAB;"
    + line_table("R_Umriss", [
      "1 0;STPT 0 10;LIPT 10 10",
      "1 @;STPT 0 10;LIPT 0 0;LIPT 10 0;LIPT 10 10",
    ])
  with_tool(() => {
    result = run_topic(tables, rows, "--line-attributes")
    expect result.exit_code == 0 and result.stderr == ""
    expect properties(result.stdout) == [
      "_layer:L.N.Perimeter,_id:1,_area:100.0000,Name:a",
      "_layer:L.P.G,_id:0,_area:100.0000,Nummer:n0,G:[5,5],G.Art:[[null,null,null,null]]",
      "_layer:L.R.Umriss,_id:1,_area:100.0000,Nummer:r1,Umriss.Art:[[null,null,streitig,null]]",
    ]
  })
}

test "a line's values are written as a record's, and its reference isn't followed" with scenarios {
  tables = "TABLE N = Name: TEXT*12; NO IDENT END N; " + marked_parcels.replace(
    "Art: OPTIONAL (streitig, unvollstaendig);",
    "Seit: OPTIONAL DATE; Art: (fest (Mauer, Zaun), streitig); Notiz: OPTIONAL TEXT*20;"
      + " Breite: [0.0 .. 9.9]; Akte: OPTIONAL -> N;",
  )
  lines = line_table("P_G", [
    `20200229 2 am_"Bach" 2.5 1;STPT 0 0;LIPT 10 0`,
    "@ 1 @ 0.1 9;STPT 10 0;LIPT 10 10;LIPT 0 10;LIPT 0 0",
  ])
  with_tool(() => {
    result = run_topic(
      tables,
      "TABL N;OBJE 1 a;ETAB;{lines}TABL P;OBJE 0 n0 5 5;ETAB;",
      "--line-attributes",
    )
    expect result.exit_code == 0 and result.stderr == ""
    expect result.stdout.contains(
      `"G":[5,5],"G.Seit":[["2020-02-29",null,null,null]],`
        + `"G.Art":[["streitig","fest.Zaun","fest.Zaun","fest.Zaun"]],`
        + `"G.Notiz":[["am \"Bach\"",null,null,null]],"G.Breite":[[2.5,0.1,0.1,0.1]],`
        + `"G.Akte":[["1","9","9","9"]]},"geometry"`
    )
  })
}

test "a loose line's value isn't shown on the parcel that it touches" with scenarios {
  with_tool(() => {
    result = run_marked(["0;STPT 10 0;LIPT 13 2", "@;{two_plots}", "1;STPT 10 0;LIPT 10 10"])
    expect result.exit_code == 1
      and result.stderr.contains("t.itf:25: the reference point of record 1")
    expect kinds_shown(result.stdout) == ["[[null,unvollstaendig,null,null]]"]
  })
}

test "a surface shows no value from another record's line, or another section's" with scenarios {
  rows = "TABL R;OBJE 1 r;OBJE 2 r;ETAB;"
    + line_table("R_Umriss", ["2 0;{field}", "1 @;{field}", "9 0;{field}"])
    + "ETOP;TOPI L;TABL R;OBJE 1 r;ETAB;{line_table("R_Umriss", ["1 1;{field}.001"])}"
  with_tool(() => {
    expect kinds_shown(run_topic(marked_rights, rows, "--line-attributes").stdout)
      == ["null", "streitig", "unvollstaendig"].map(it => "[[{it},{it},{it},{it}]]")
  })
}

test "each entry is from a line that's drawn there, and nothing else changes" (seed: u64)
    with scenarios {
  set_time_limit(120s)
  var rng = random.new(seed)
  board = if rng.chance(0.5) { random_board(edit rng) } else { boards.random_surface(edit rng) }
  points = board.regions().map(region => board.centre(region.keys()[0]))
  var segments = board.lines() + board.lines().filter(_ => rng.chance(0.2))
  is_damaged = rng.chance(0.3)
  if is_damaged { damage(edit segments, board, edit rng) }
  var lines = deliveries.chained(segments, edit rng)
  deliveries.open_gaps(edit lines, rng.below(2), edit rng)
  named = lines.map(line => Named {
    name: if rng.chance(0.7) { "n{rng.below(999)}" } else { none },
    line,
  })

  with_tool(() => {
    result = run_named(named, points, edit rng)
    plain = run_command("m.ili t.itf")
    expect without_names(result.stdout).join("\n") + "\n" == plain.stdout
    expect result.exit_code == if result.stderr.contains("G.Name") { 1 } else { plain.exit_code }
    expect outcome(result).1.filter(report => not report.contains("G.Name")) == outcome(plain).1
    expect run_named(named, points, edit rng).stdout == result.stdout

    for feature in json.parse(result.stdout).at("features").items() {
      rings = rings_in(feature.at("curves").text())
      entries = feature.at("properties").at("G.Name").decode<List<List<Text?>>>()
      expect entries.map(ring => ring.size) == rings.map(ring => ring.size)
      for r, ring in rings {
        for i, written in ring {
          names = named
            .filter(it => it.line.any(drawn => is_drawn_along(drawn, written)))
            .map(it => it.name)
          expect names.has(entries[r][i])

          // Damage can leave a line just beside a border, which the model can't tell from a copy.
          expect is_damaged or entries[r][i] == names.filter_map(name => name).min()
        }
      }
    }
  })
}
