// If the lines along a segment disagree, each value that's lost is a problem.
import random
import server/scenarios { run_command }
import /src/deliveries { box, line_table }
import /src/main { with_tool }
import ./line_attributes { kinds_shown, run_marked, two_plots }
import ./running { properties, run_topic }
import ./samples { field, line_form, marked_parcels, marked_rights }

// Types of LINEATTR, each with its undefined value and some others. Each of those is a list of the
// spellings that mean the same.
fn spelled_values() -> List<(Text, Text, List<List<Text>>)> {
  [
    ("[-9 .. 99]", "@", [["2.5", "2.50"], ["-2.5"], ["0", "-0", "0.00"], ["10", "10.0"], ["1"]]),
    ("TEXT*9", "@", [["2.5"], ["2.50"], ["a"], ["A"]]),
    ("COORD3 0 0 0 9 9 9", "@ @ @", [["1 2 3", "1 2 3.0"], ["1 2 30"], ["2 1 3"]]),
  ]
}

test "a value that another line overrules is reported once, unless it's undefined" with scenarios {
  border = "STPT 10 0;LIPT 10 10"
  with_tool(() => {
    result = run_marked(["1;{border}", "@;{border}", "0;{border}", "0;{border}", "@;{two_plots}"])
    expect kinds_shown(result.stdout)
      == ["[[null,streitig,null,null]]", "[[null,null,null,streitig]]"]
    expect result.exit_code == 1
    expect result.stderr
      == "t.itf:7: this segment's G.Art is 'unvollstaendig', but the same segment on line 15 has"
        + " 'streitig', which is written instead\n"
    expect run_command("m.ili t.itf").stderr == ""

    lines =
      line_table("R_Umriss", ["1 1;STPT 1 1;LIPT 2 1", "1 0;{box(1, 1, 2, 2)}", "1 @;{field}"])
    expect run_topic(marked_rights, "{lines}TABL R;OBJE 1 r;ETAB;", "--line-attributes").stderr
      == "t.itf:7: this segment's Umriss.Art is 'unvollstaendig', but the same segment on line 11"
        + " has 'streitig', which is written instead\n"
  })
}

test "a dispute that a neighbour's ring overrules is a problem" with scenarios {
  tables = marked_parcels.replace("streitig, unvollstaendig", "rechtskraeftig, streitig")
  rows = line_table("P_G", ["0;{box(0, 0, 10, 10)}", "1;{box(10, 0, 20, 10)}"])
    + "TABL P;OBJE 0 n0 5 5;OBJE 1 n1 15 5;ETAB;"
  with_tool(() => {
    result = run_topic(tables, rows, "--line-attributes")
    expect kinds_shown(result.stdout) == [
      "[[rechtskraeftig,rechtskraeftig,rechtskraeftig,rechtskraeftig]]",
      "[[streitig,streitig,streitig,rechtskraeftig]]",
    ]

    expect result.exit_code == 1
    expect result.stderr
      == "t.itf:17: this segment's G.Art is 'streitig', but the same segment on line 8 has"
        + " 'rechtskraeftig', which is written instead\n"

    plain = run_command("m.ili t.itf")
    expect plain.exit_code == 0 and plain.stderr == ""
  })
}

test "numbers that are equal don't disagree, however they're spelled" with scenarios {
  tables = marked_parcels.replace("(streitig, unvollstaendig)", "[0.00 .. 9.99]")
  rows = line_table("P_G", [
    "2.50;STPT 10 0;LIPT 10 10",
    "2.5;{box(10, 0, 20, 10)}",
    "@;{box(0, 0, 10, 10)}",
  ]) + "TABL P;OBJE 0 n0 5 5;OBJE 1 n1 15 5;ETAB;"
  with_tool(() => {
    result = run_topic(tables, rows, "--line-attributes")
    expect result.exit_code == 0 and result.stderr == ""
    expect kinds_shown(result.stdout) == ["[[null,2.5,null,null]]", "[[2.5,2.5,2.5,2.5]]"]
  })
}

test "each value that a feature loses is a problem that names both values and lines" (seed: u64)
    with scenarios {
  var rng = random.new(seed)
  (kind, undefined, meanings) = rng.choice(spelled_values()) else panic("there are types")
  spellings = meanings.flat_map(same => same) + [undefined]
  given = List.filled_by(rng.between(1, 4), _ => spellings[rng.below(spellings.size)])

  // Each value is on a copy of the south side, and these are on lines 7, 11 and so on.
  lines = given.map(value => "{value};STPT 0 0;LIPT 30 0") + ["{undefined};{field}"]
  (layer, owner, record) = if rng.chance(0.5) { ("AREA", "", "5 5") } else { ("SURFACE", "1 ", "") }
  tables = "TABLE P = G: {layer} {line_form} LINEATTR = Art: OPTIONAL {kind}; END; NO IDENT END P;"
  rows = line_table("P_G", lines.map(line => "{owner}{line}")) + "TABL P;OBJE 1 {record};ETAB;"
  with_tool(() => {
    result = run_topic(tables, rows, "--line-attributes")
    shown = given.filter(value => value != undefined).min() else undefined
    entry: Text = if shown == undefined { "null" } else { shown.replace(" ", ",") }
    expect kinds_shown(result.stdout).map(all => all.replace("[", "").replace("]", ""))
      == ["{entry},null,null,null"]

    var expected = ""
    for at, value in given {
      if value == undefined or meanings.any(same => same.has(value) and same.has(shown)) {
        continue
      }

      winner = given.find(shown) else panic("what's shown was given")
      expected.add("t.itf:{7 + 4 * at}: this segment's G.Art is '{value}', but the same segment on")
      expected.add(" line {7 + 4 * winner} has '{shown}', which is written instead\n")
    }

    expect result.exit_code == if expected.is_empty() { 0 } else { 1 }
    expect result.stderr == expected
  })
}

test "each attribute of a border that's given twice is settled by itself" with scenarios {
  tables = marked_parcels.replace("Art:", "Notiz: OPTIONAL TEXT*9; Art:")
  lines = line_table("P_G", ["a @;STPT 0 0;LIPT 9 0;LIPT 0 9;LIPT 0 0", "@ 0;STPT 0 0;LIPT 9 0"])
  with_tool(() => {
    result = run_topic(tables, "{lines}TABL P;OBJE 0 n0 1 1;ETAB;", "--line-attributes")
    expect result.stderr == ""
    expect properties(result.stdout)[0].ends_with("G.Notiz:[[a,a,a]],G.Art:[[streitig,null,null]]")
  })
}
