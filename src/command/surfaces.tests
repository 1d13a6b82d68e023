// A surface is made of all of its own record's lines, and no others.
import random
import server/scenarios { CommandResult }
import /src/deliveries { Polyline, box, line_table, line_text, record_table }
import /src/geometry/boards { Board }
import /src/main { with_tool }
import ./running { line_of, outcome, properties, run_rights, run_topic, wordings }
import ./samples { cadastre_tables, damage, field, pond, rights_table }

// A record's lines, and the board that they're the borders of, unless they've been damaged.
data Right { lines: List<Polyline>, board: Board? }

// Most of these are on the same grid, so their lines often coincide with another's, or nearly do.
fn random_right(gap: Int, edit rng: random.Rng) -> Right {
  var board = boards.random_surface(edit rng)
  if rng.chance(0.7) { board.tilt = (1, 0) }
  var segments = board.lines()
  is_damaged = rng.chance(0.3)
  if is_damaged { damage(edit segments, board, edit rng) }
  var lines = deliveries.chained(segments, edit rng)
  deliveries.open_gaps(edit lines, gap, edit rng)
  Right { lines, board: if is_damaged { none } else { board } }
}

// Runs the lines of the records 0, 1 and so on, all mixed, and in any direction.
fn run_mixed(owned: [List<Polyline>], edit rng: random.Rng) -> CommandResult {
  var lines = List<Text>()
  for id, own in owned {
    for line in deliveries.shuffled(own, edit rng) { lines.push("{id};{line_text(line)}") }
  }

  rng.shuffle(edit lines)
  records = record_table("R", owned.map(_ => "r"))
  run_topic(rights_table, records + line_table("R_G", lines))
}

fn feature_of(output: Str, id: Int) -> Text? {
  row = try output.lines().first_where(row => row.contains("\"_id\":\"{id}\""))
  row.trim_suffix(",")
}

test "a surface has the rings that its lines give for an AREA" with scenarios {
  curved: List<Text> = [
    box(5, 2, 10, 6),
    "STPT 20 8;ARCP 21 4;LIPT 20 0",
    "STPT 0.001 0;LIPT 20 0",
    "STPT 0 0;LIPT 0 8;LIPT 20 8",
  ]

  touching: List<Text> = [field, "STPT 0 0;LIPT 20 10;LIPT 10 20;LIPT 0 0", "STPT 30 30;LIPT 30 0"]
  with_tool(() => {
    for (lines, size) in [(curved, "145.3994"), (touching, "750.0000")] {
      result = run_topic(
        rights_table,
        "TABL R;OBJE 1 r1;ETAB;" + line_table("R_G", lines.map(line => "1;{line}")),
      )
      expect result.exit_code == 0 and result.stderr == ""
      expect properties(result.stdout) == ["_layer:L.R.G,_id:1,_area:{size},Nummer:r1"]

      parcel = run_topic(
        cadastre_tables,
        "TABL P;OBJE 1 n1 1 7;ETAB;" + line_table("P_G", lines.map(line => ";{line}")),
      )
      expect result.stdout.cut_text("geometry").1 == parcel.stdout.cut_text("geometry").1
    }
  })
}

test "a surface doesn't borrow its neighbour's line, or join its points" with scenarios {
  lines: List<Text> = [
    "1;STPT 10 0;LIPT 0 0;LIPT 0 10;LIPT 10 10",
    "2;{box(10, 0, 20, 10)}",
    "3;{box(20, 0, 30, 10).replace("20", "20.001")}",
  ]

  with_tool(() => {
    (written, told) = outcome(run_rights(3, lines))
    expect written == [(2, 100.0), (3, 99.99)] and told.map(line_of) == [5, 12, 14]
  })
}

test "no part of a surface is picked if any of its segments is off its rings" with scenarios {
  ring = box(0, 0, 10, 10)
  lines: List<Text> = [
    "1;{ring}",
    "1;{box(20, 0, 25, 5)}",
    "2;{field}",
    "2;{box(5, 5, 25, 25)}",
    "2;{pond}",
    "3;{ring}",
    "3;STPT 0 0;LIPT 10 10",
    "4;{ring}",
    "4;STPT 20 0;LIPT 30 0",
    "5;{ring}",
    "5;STPT 20 0;LIPT 30 10;LIPT 30 0;LIPT 20 10;LIPT 20 0",
    "6;{ring}",
  ]

  with_tool(() => {
    (written, told) = outcome(run_rights(6, lines))
    expect written == [(6, 100.0)] and told.map(line_of) == [5, 6, 7, 8, 9, 68, 68, 79]
  })
}

test "a line needs a record, and a record needs a line that's defined" with scenarios {
  with_tool(() => {
    (written, told) = outcome(run_rights(1, ["1;{field}", "9;{pond}"]))
    expect written == [(1, 900.0)] and told.map(line_of) == [15]
    expect outcome(run_rights(2, ["1", "2;{pond}", "9"]))
      == ([(2, 100.0)], ["5: record 1 has no surface for G, since it has no lines"])
    expect run_topic(rights_table, line_table("R_G", ["1;{pond}"])).stderr
      == "t.itf:5: this line belongs to record 1, which isn't there\n"
    expect run_topic(rights_table, line_table("R_G", ["@;{pond}"]) + "TABL R;OBJE @ r;ETAB;").stderr
      == "t.itf:5: this line's record is undefined\n"
        + "t.itf:14: record @ has no surface for G, since it has no lines\n"
  })
}

test "a surface's gap stays open if the tolerance is less" with scenarios {
  with_tool(() => {
    (written, told) = outcome(run_rights(2, ["1;{pond}.001", "2;{pond}.002"], "--tolerance 0.001"))
    expect written == [(1, 100.0)] and told.map(line_of) == [6, 18, 21]
  })
}

test "a surface's lines may come first, and belong to their own TOPI section" with scenarios {
  rows = "TABL N;OBJE 1 a;ETAB;{line_table("R_G", ["1 0;{field}"])}TABL R;OBJE 1 1 r1;ETAB;"
    + "ETOP;TOPI L;TABL N;OBJE 1 b;ETAB;{line_table("N_Perimeter", ["1"])}"
    + "TABL R;OBJE 1 1 r1;ETAB;{line_table("R_G", ["1 @;{pond}"])}"
  with_tool(() => {
    result = run_topic(cadastre_tables, rows)
    expect result.exit_code == 0 and result.stderr == ""
    expect properties(result.stdout) == [
      "_layer:L.R.G,_id:1,_area:900.0000,Von:1,Von.Name:a,Nummer:r1",
      "_layer:L.R.G,_id:1,_area:100.0000,Von:1,Von.Name:b,Nummer:r1",
    ]
  })
}

test "each surface is written or reported, whatever the other lines and their order" (seed: u64)
    with scenarios {
  set_time_limit(120s)
  var rng = random.new(seed)
  gap = rng.below(2)
  rights = List.filled_by(3, _ => random_right(gap, edit rng))
  owned = rights.map(right => right.lines)
  with_tool(() => {
    result = run_mixed(owned, edit rng)
    (written, told) = outcome(result)
    for id, right in rights {
      sizes = written.filter(surface => surface.0 == id).map(surface => surface.1)
      expect sizes.size + told.count(report => line_of(report) == 5 + id) == 1

      board = right.board else continue
      expect sizes.is_empty() == (board.sole_region() is none)

      // A gap shifts a border by up to 2 mm, and a border is up to 340 m long.
      region = board.sole_region() else continue
      expect (sizes[0] - board.size_of(region)).abs()
        <= 0.0001 + F64(gap * board.borders().size) * 0.002 * 340.0
    }

    alone = run_mixed([[], owned[1]], edit rng)
    expect feature_of(alone.stdout, 1) == feature_of(result.stdout, 1)

    other = run_mixed(owned, edit rng)
    expect other.stdout == result.stdout and other.exit_code == result.exit_code
    expect wordings(outcome(other).1) == wordings(told)
  })
}
