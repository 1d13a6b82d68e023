// Shuffling or reversing the lines changes nothing.
import random
import server/scenarios { run_command }
import /src/deliveries
import /src/geometry/boards { random_board }
import /src/main { with_tool }
import /src/village
import ./running {
  first_record_line, line_of, names_record, outcome, rows_run, run_changed, run_drawn, wordings,
}
import ./samples { damage, random_records }

// The rows of a line in the opposite direction. Each ARCP stays between the same two points.
fn reversed_line(rows: [Text]) -> List<Text> {
  var points = rows.reversed().map(row => row.replace("STPT", "LIPT"))
  points[0] = points[0].replace("LIPT", "STPT")
  points
}

test "shuffling and reversing the lines doesn't change a byte of the output" (seed: u64)
    with scenarios {
  var rng = random.new(seed)
  rows = village.transfer_text().lines().map(row => "{row}")
  var lines = [(14, 18), (20, 25), (27, 30), (32, 36)].map(((start, end)) => copy rows[start..end])
  for edit line in lines {
    if rng.chance(0.5) { line = reversed_line(line) }
  }

  rng.shuffle(edit lines)
  objects = List.filled_by(lines.size, i => "OBJE {i} @\n{lines[i].join("\n")}\nELIN")
  with_tool(() => {
    expected = run_command("m.ili t.itf")
    expect run_changed(rows[13..37].join("\n"), objects.join("\n")) == expected
  })
}

test "with gaps and faults, no record goes missing, and order and direction change nothing" (
  seed: u64,
) with scenarios {
  set_time_limit(120s)
  var rng = random.new(seed)
  board = random_board(edit rng)
  points = random_records(board, edit rng).map(record => record.point)
  var segments = board.lines()
  for _ in 0..rng.below(4) { damage(edit segments, board, edit rng) }
  var lines = deliveries.chained(segments, edit rng)
  deliveries.open_gaps(edit lines, rng.below(3), edit rng, with_necks: true)
  others = deliveries.shuffled(lines, edit rng)
  with_tool(() => {
    result = run_drawn(lines, points)
    (written, told) = outcome(result)
    first = first_record_line()
    for id in 0..points.size {
      expect written.count(parcel => parcel.0 == id)
          + told.count(report => names_record(report, id, first + id))
        == 1
    }

    // Any other report is on a row that gives a segment.
    rows = rows_run()
    for line in told.map(line_of).filter(line => not (first <= line < first + points.size)) {
      expect rows[line - 1].starts_with("LIPT") or rows[line - 1].starts_with("ARCP")
    }

    other = run_drawn(others, points)
    expect other.stdout == result.stdout and other.exit_code == result.exit_code
    expect wordings(outcome(other).1) == wordings(told)
  })
}
