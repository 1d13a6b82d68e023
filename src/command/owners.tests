// An area goes to the one record whose point is in it, and every other record is reported.
import random
import server/scenarios
import /src/deliveries
import /src/geometry/boards { random_board }
import /src/main { with_tool }
import ./running {
  Written, features, first_record_line, names_record, outcome, run_changed, run_drawn, run_parcels,
}
import ./samples { random_records }

test "problems are reported by line, and the sound parcels are still written" with scenarios {
  with_tool(() => {
    result = run_changed("2600049.999", "2600021.000")
    expect result.exit_code == 1
    expect features(result.stdout) == [Written { id: 12, number: "102", area: 1320.4405, rings: 1 }]
    expect result.stderr
      == "t.itf:16: the area of 1801.0197 m² with a corner at (2600000 1200000) has no reference point\n"
        + "t.itf:40: the area of 78.5398 m² with a corner at (2600015 1200020) has 2 reference points:"
        + " record 11 (line 40), record 13 (line 42)\n"
  })
}

test "a point that's a nanometre from an arc has its side, and one on the arc has none"
    with scenarios {
  lines: List<Text> = [
    "STPT 2600022 1200010;LIPT 2600000 1200010;LIPT 2600000 1200000;LIPT 2600022 1200000;"
      + "LIPT 2600040 1200000;LIPT 2600040 1200010;LIPT 2600022 1200010",
    "STPT 2600022 1200000;ARCP 2600023 1200005;LIPT 2600022 1200010",
  ]

  points = ["2600022.999999999", "2600023.000000001", "2600023"].map(east => "{east} 1200005")
  with_tool(() => {
    (written, told) = outcome(run_parcels(lines, points))
    expect written == [(0, 226.7197), (1, 173.2803)]
    expect told == ["26: the reference point of record 2 at (2600023 1200005) is on a boundary"]
  })
}

test "a drawn board's parcels and reports are those of a flood fill" (seed: u64) with scenarios {
  set_time_limit(120s)
  var rng = random.new(seed)
  board = random_board(edit rng)
  records = random_records(board, edit rng)
  var lines = deliveries.chained(board.lines(), edit rng)
  gap = rng.below(2)
  deliveries.open_gaps(edit lines, gap, edit rng)

  regions = board.regions()
  counts = List.filled_by(regions.size, region => records.count(record => record.region == region))
  ids = List.filled_by(records.size, id => Int(id))
  owners = ids.filter(id => records[id].region is some(region) and counts[region] == 1)
  with_tool(() => {
    result = run_drawn(lines, records.map(record => record.point))
    (written, told) = outcome(result)
    expect written.map(((id, _)) => id) == owners

    // A gap shifts a border by up to 2 mm, and a border is up to 340 m long.
    for (id, size) in written {
      cells = regions[records[id].region else panic("an owner is in a region")]
      expect (size - board.size_of(cells)).abs()
        <= 0.0001 + F64(gap * 4 * cells.size) * 0.002 * 340.0
    }

    first = first_record_line()
    for id in ids {
      expect told.count(report => names_record(report, id, first + id))
        == if owners.has(id) { 0 } else { 1 }
    }

    expect told.count(report => report.ends_with("has no reference point"))
      == counts.count(count => count == 0)
    expect told.size
      == counts.count(count => count != 1) + records.count(record => record.region is none)
  })
}
