// Gaps are closed within the tolerance, but no arc swings, no owner changes and no neck closes.
import random
import server/scenarios { run_command }
import /src/deliveries { Polyline, box }
import /src/geometry/boards { random_board }
import /src/geometry/plane { Point, metre }
import /src/geometry/segment { Segment }
import /src/geometry/shapes { nudged, path }
import /src/main { with_tool }
import ./running {
  Written, features, outcome, run_changed, run_drawn, run_parcels, run_rights, written_areas,
}
import ./samples { random_records }

// A point that's from a micrometre to 2 mm north of a border, or south of it if `way` is -1.
fn point_beside(border: Segment, way: Int, edit rng: random.Rng) -> Point {
  x = rng.between(-24 * metre, 24 * metre)
  y = if border.through is some(through) {
    (centre_x, centre_y, radius) = shapes.centre_and_radius(border.start, through, border.end)
    centre_y + (radius.powi(2) - (F64(x) - centre_x).powi(2)).sqrt()
  } else {
    share = F64(x - border.start.x) / F64(border.end.x - border.start.x)
    F64(border.start.y) + share * F64(border.end.y - border.start.y)
  }

  distance = rng.between(1000, 2_000_000) / rng.between(1, 10) + 1000
  Point { x, y: (y.to_int() else panic("a border is finite")) + way * distance }
}

test "a gap of 2 mm is closed, unless the tolerance is less" with scenarios {
  with_tool(() => {
    (before, after) = ("STPT 2600040.000 1200040.000", "STPT 2600040.000 1200039.998")
    expect run_command("m.ili t.itf") == run_changed(before, after)

    result = run_changed(before, after, "--tolerance 0.0019")
    expect result.exit_code == 1
    expect features(result.stdout) == [Written { id: 13, number: "103", area: 78.5398, rings: 1 }]
    expect result.stderr.contains(
      "t.itf:29: this boundary ends at (2600040 1200039.998) without meeting another\n"
    )
  })
}

test "a gap of exactly the tolerance is closed, and one that's a millimetre wider isn't"
    with scenarios {
  lines: List<Text> = [
    box(0, 0, 10, 10),
    "STPT 20 0;LIPT 30 0;LIPT 30 10;LIPT 20 10;LIPT 20.03 0.04",
    "{box(40, 0, 50, 10)}.051",
  ]

  with_tool(() => {
    (written, told) = outcome(run_parcels(lines, ["5 5", "25 5", "45 5"], "--tolerance 0.05"))
    expect written == [(0, 100.0), (1, 100.0)]
    expect told == [
      "24: this boundary ends at (40 0) without meeting another",
      "27: this boundary ends at (40 0.051) without meeting another",
      "33: the reference point of record 2 at (45 5) is in no closed area",
    ]
  })
}

test "an end that its line gives twice is still joined" with scenarios {
  with_tool(() => {
    end = "2600040.000 1200039.999"
    expect run_command("m.ili t.itf")
      == run_changed("STPT 2600040.000 1200040.000", "STPT {end}\nLIPT {end}")
  })
}

// Either of the arc's ends may move, but not both.
test "a turning circle with a small gap at each end is closed" with scenarios {
  circle = "STPT -6 -8;ARCP 0 10;LIPT 6 -8"
  road = "STPT 5.999 -7.999;LIPT 0 -30;LIPT -6 -8.001"
  with_tool(() => {
    expect outcome(run_parcels([circle, road], ["0 0"])) == ([(0, 429.8206)], [])
    expect outcome(run_parcels([circle, "{road};LIPT -20 -8;LIPT 0 -30"], ["0 0", "-10 -12"]))
      == ([(0, 429.8206), (1, 153.99)], [])

    expect outcome(run_rights(1, ["1;{circle}", "1;{road}"])) == ([(1, 429.8206)], [])
  })
}

test "an arc whose points are in a row is joined as a straight" with scenarios {
  ring = "STPT 20 0.001;LIPT 20 20;LIPT 0 20;LIPT 0 0;LIPT 0 -20;LIPT 20 -20;LIPT 20 0.001"
  with_tool(() => {
    border = "STPT 0 0.001;ARCP 1 0.001;LIPT 20 0.001"
    result = run_parcels([border, ring], ["10 5", "10 -5"])
    expect result.exit_code == 0 and written_areas(result.stdout) == [(0, 399.99), (1, 400.01)]
  })
}

test "writing straights as arcs with their points in a row changes no parcel" (seed: u64)
    with scenarios {
  set_time_limit(120s)
  var rng = random.new(seed)
  board = random_board(edit rng)
  points = random_records(board, edit rng).map(record => record.point)
  var lines = deliveries.chained(board.lines(), edit rng)
  deliveries.open_gaps(edit lines, rng.below(2), edit rng, with_necks: true)
  var as_arcs = copy lines
  for edit line in as_arcs {
    for edit segment in line {
      if segment.through is not none { continue }
      Segment { start, end, .. } = segment
      share = rng.between(1, 999)
      segment.through =
        nudged(start, (end.x - start.x) / 1000 * share, (end.y - start.y) / 1000 * share)
    }
  }

  with_tool(() => {
    (expected, result) = (run_drawn(lines, points), run_drawn(as_arcs, points))
    expect result.exit_code == expected.exit_code and result.stdout == expected.stdout
  })
}

// Moving this arc's end by a millimetre would lift its top by half a metre, over the first point.
test "joining never swings an arc past a reference point" with scenarios {
  arc = "STPT 0 0.001;ARCP 0.01 0.001;LIPT 20 0"
  north = "STPT 20 0;LIPT 20 20;LIPT 0 20;LIPT 0 0"
  south = "LIPT 0 -20;LIPT 20 -20;LIPT 20 0"
  with_tool(() => {
    // Where the other lines end there too, they come to the arc.
    var result = run_parcels([arc, north, "STPT 0 0;{south}"], ["10 0.2", "10 -0.2"])
    expect result.exit_code == 0
    expect features(result.stdout) == [
      Written { id: 0, number: "1", area: 399.9867, rings: 1 },
      Written { id: 1, number: "1", area: 400.0133, rings: 1 },
    ]

    result = run_parcels([arc, "{north};{south}"], ["10 0.2", "10 -0.2"])
    expect result.exit_code == 1 and written_areas(result.stdout) == []
    expect result.stderr.starts_with(
      "t.itf:10: this arc's end at (0 0.001) isn't joined to (0 0), since that would move its curve"
        + " by more than the tolerance\n"
    )
  })
}

test "a parcel isn't written if an end in it was left unjoined" with scenarios {
  arc = "STPT 0.001 0.001;ARCP 0.011 0.001;LIPT 20 0"
  ring = "STPT 20 0;LIPT 20 20;LIPT 0 20;LIPT 0 0;LIPT 0 -20;LIPT 20 -20;LIPT 20 0"
  with_tool(() => {
    result = run_parcels([arc, ring], ["10 10"])
    expect result.exit_code == 1 and written_areas(result.stdout) == []
    expect result.stderr.contains(
      "record 0 at (10 10) is in an area that a faulty boundary reaches"
    )
  })
}

// Moving this arc's end down by 2 mm would turn it about its middle point, and over both points.
// The first is 0.7 mm south of the arc as it's given, and the second is 0.1 mm north of it.
test "joining never swaps the owners on either side of an arc" with scenarios {
  arc = "STPT -25 0.002;ARCP 0 10;LIPT 25 0"
  north = "STPT 25 0;LIPT 25 40;LIPT -25 40;LIPT -25 0"
  south = "LIPT -25 -20;LIPT 25 -20;LIPT 25 0"
  points: List<Text> = ["-20 3.984", "12.003 7.955"]
  with_tool(() => {
    // Where the other lines end there too, they come to the arc.
    var result = run_parcels([arc, north, "STPT -25 0;{south}"], points)
    expect result.exit_code == 0
    expect written_areas(result.stdout).map(((id, size)) => (id, size.round()))
      == [(0, 1344.0), (1, 1656.0)]

    result = run_parcels([arc, "{north};{south}"], points)
    expect result.exit_code == 1 and written_areas(result.stdout) == []
    expect result.stderr.starts_with(
      "t.itf:10: this segment's end at (-25 0.002) isn't joined to (-25 0), since that would move"
        + " it across the reference point at (-20 3.984)\n"
    )
  })
}

test "whatever is joined, a record gets the field on its side of the border as given" (seed: u64)
    with scenarios {
  set_time_limit(120s)
  var rng = random.new(seed)
  through: Point? = if rng.chance(0.7) {
    shapes.at(rng.between(-9, 9), rng.between(1, 15))
  } else {
    none
  }

  gaps = [rng.between(-2, 2), rng.between(-2, 2)]
  border = Segment {
    start: nudged(shapes.at(-25, 0), 0, gaps[0] * metre / 1000),
    through,
    end: nudged(shapes.at(25, 0), 0, gaps[1] * metre / 1000),
  }

  // The southern field has less than 2000 m², and the northern one has more.
  south = path([(25, 0), (25, -20), (-25, -20), (-25, 0)])
  north = path([(-25, 0), (-25, 80), (25, 80), (25, 0)])
  can_give_way = rng.chance(0.6)
  frame: List<Polyline> = if can_give_way { [south, north] } else { [south + north] }
  points: List<Point?> = [point_beside(border, -1, edit rng), point_beside(border, 1, edit rng)]
  with_tool(() => {
    result = run_drawn(frame + [[border]], points)
    owners = written_areas(result.stdout).map(((id, size)) => (id, size > 2000.0))
    if gaps == [0, 0] or can_give_way { expect result.exit_code == 0 }
    if result.exit_code == 0 {
      expect owners == [(0, false), (1, true)]
    } else {
      expect result.exit_code == 1 and owners == [] and result.stderr.contains("isn't joined to")
    }
  })
}

test "an area with a narrow neck is one area" with scenarios {
  lines: List<Text> = [
    "STPT 10 5;LIPT 0 0;LIPT 0 10;LIPT 10 5.002",
    "STPT 10 5.002;LIPT 20 10;LIPT 20 0;LIPT 10 5",
  ]

  with_tool(() => {
    expect outcome(run_parcels(lines, ["2 5"])) == ([(0, 100.02)], [])
    (written, told) = outcome(run_parcels(lines, ["2 5", "18 5"]))
    expect written == []
    expect told == [
      "22: the area of 100.0200 m² with a corner at (0 0) has 2 reference points:"
        + " record 0 (line 22), record 1 (line 23)",
    ]
  })
}

test "a surface with a narrow neck is one surface" with scenarios {
  corners = ["10 5", "0 0", "0 10", "10 5.002", "20 10", "20 0", "10 5"]
  lines = List.filled_by(6, i => "1;STPT {corners[i]};LIPT {corners[i + 1]}")
  with_tool(() => { expect outcome(run_rights(1, lines)) == ([(1, 100.02)], []) })
}

test "a lone end joins a junction, and a ring beside another stays as it's drawn" with scenarios {
  lines: List<Text> = [
    "STPT 10 0;LIPT 0 0;LIPT 0 10;LIPT 10 10",
    "STPT 10 0;LIPT 20 0;LIPT 20 10;LIPT 10 10",
    "STPT 9.999 0;LIPT 10 10",
    "STPT 20.001 0;LIPT 30 0;LIPT 30 10;LIPT 20.001 10;LIPT 20.001 0",
  ]

  with_tool(() => {
    expect outcome(run_parcels(lines, ["5 5", "15 5", "25 5"]))
      == ([(0, 100.0), (1, 100.0), (2, 99.99)], [])
  })
}
