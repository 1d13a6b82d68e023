// A border that's given twice costs at most the parcels at its ends.
import server/scenarios
import /src/deliveries { box }
import /src/main { with_tool }
import ./running { left_out, line_of, outcome, run_parcels, written_areas }

// The lines that slivers are reported by.
fn sliver_lines(told: [Text]) -> List<Int> {
  told.filter(report => report.contains("inside out")).map(line_of)
}

// A border from (0 0) to the east, which is given twice, and a field on either side of it.
fn doubled_border(east: Str, first: Str, second: Str) -> List<Text> {
  [
    "STPT 0 0;{first};LIPT {east} 0",
    "STPT 0 0;{second};LIPT {east} 0",
    "STPT 0 0;LIPT 0 30;LIPT {east} 30;LIPT {east} 0",
    "STPT 0 0;LIPT 0 -30;LIPT {east} -30;LIPT {east} 0",
  ]
}

// Its first arc is on line 10, and the others are on lines 15 and 17.
fn split_border() -> List<Text> {
  doubled_border(
    "16.651",
    "ARCP 8.325 0.358",
    "ARCP 4.149 0.268;LIPT 8.298 0.358;ARCP 12.474 0.269",
  )
}

test "an arc that's given again with another middle point costs no parcel" with scenarios {
  lines: List<Text> = [
    "STPT 0 0;ARCP 23.444 0.037;LIPT 100 0",
    "STPT 0 0;ARCP 32.191 0.045;LIPT 100 0",
    "STPT 0 0;LIPT 0 50;LIPT 100 50;LIPT 100 0;LIPT 100 -50;LIPT 0 -50;LIPT 0 0",
  ]

  with_tool(() => {
    result = run_parcels(lines, ["50 20", "50 -20"])
    expect written_areas(result.stdout) == [(0, 4996.5641), (1, 5003.4359)]
    expect result.stderr
      == "t.itf:15: the area of 0.0000 m² with a corner at (0 0) has no reference point\n"
  })
}

test "a border that's given whole and split costs just the parcels at its ends" with scenarios {
  beyond = "STPT 0 30;LIPT 0 50;LIPT 16.651 50;LIPT 16.651 30"
  with_tool(() => {
    (written, told) = outcome(run_parcels(split_border() + [beyond], ["5 20", "5 -20", "5 40"]))
    expect written == [(2, 333.02)]
    expect sliver_lines(told) is [10 | 15 | 17] and told.size == 2
    expect told[1].ends_with("2 reference points: record 0 (line 40), record 1 (line 41)")
  })
}

test "each sliver is reported, and an overlap that does no harm stays allowed" with scenarios {
  others: List<Text> = [
    "STPT 40 0;LIPT 60 0;LIPT 60 -0.005",
    "STPT 40 0;ARCP 50 0.028;LIPT 60 -0.005",
    "STPT 40 0;LIPT 40 30;LIPT 60 30;LIPT 60 0",
    "STPT 40 0;LIPT 40 -30;LIPT 60 -30;LIPT 60 -0.005",
    "STPT 100 0;LIPT 110 0;LIPT 110 0.2",
    "STPT 100 0;ARCP 101 -0.002;LIPT 110 0.2",
  ]

  points: List<Text> = ["109 0.05", "5 20", "5 -20", "50 20", "50 -20"]
  with_tool(() => {
    (written, told) = outcome(run_parcels(split_border() + others, points))
    expect written == [(0, 0.5925)]
    expect sliver_lines(told) is [10 | 15 | 17, 34 | 39] and told.size == 4
    expect told[2].ends_with("record 1 (line 67), record 2 (line 68)")
    expect told[3].ends_with("record 3 (line 69), record 4 (line 70)")
  })
}

test "a sliver that reaches a hole's ring costs the parcel around it, and no other hole"
    with scenarios {
  island = doubled_border("12.991", "ARCP 6.495 0.037", "LIPT 8.937 0.048")
  others: List<Text> = [box(-50, -50, 80, 50), box(40, 0, 50, 10)]

  with_tool(() => {
    (written, told) = outcome(run_parcels(island + others, ["5 20", "5 -20", "-40 0", "45 5"]))
    expect written == [(3, 100.0)]
    expect sliver_lines(told) is [10 | 15] and told.size == 3
    expect told[1].ends_with("record 0 (line 46), record 1 (line 47)")
    expect told[2] == left_out(48, 2, "-40 0")
  })
}

test "two arcs that are too close to tell apart cost no parcel that they don't reach"
    with scenarios {
  lines: List<Text> = [
    "STPT -30 0;ARCP 0 10;LIPT 30 0",
    "STPT -30 0;ARCP 7.000358807 9.507524444;LIPT 30 0",
    box(100, 0, 110, 10),
  ]

  fields = "STPT 30 0;LIPT 30 30;LIPT -30 30;LIPT -30 0;LIPT 30 0"
  with_tool(() => {
    (written, told) =
      outcome(run_parcels(if each(false, true) { lines + [fields] } else { lines }, ["105 5"]))
    expect written == [(0, 100.0)]
    expect sliver_lines(told) is [10 | 15]
  })
}
