import random
import ./deliveries { Polyline }
import ./geometry/boards { Board, Border, Cell, random_board }
import ./geometry/contact { contact }
import ./geometry/joining
import ./geometry/linework { Linework }
import ./geometry/plane { metre }
import ./geometry/ring { Ring }
import ./geometry/segment { Segment }
import ./geometry/shapes { arc, at, nudged, path, square }
import ./interlis/transfer { Piece }

fn record_id(position: Int) -> Text { "{Char(u8(97 + position))}" }

// The segments are on lines 1, 2 and so on, and the records a, b and so on are on lines from 101.
fn matched(
  lines: [Polyline],
  points: [Point],
  tolerance: Length = 0,
  max_overlap: Length = 0,
) -> Findings {
  var boundaries = List<Line>(), next = 1
  for line in lines {
    pieces = List.filled_by(line.size, i => Piece { segment: line[i], line: next + i })
    boundaries.push(Line { pieces, values: [] })
    next += line.size
  }

  claimants =
    List.filled_by(points.size, i => Claimant { id: record_id(i), line: 101 + i, point: points[i] })

  match_areas(boundaries, claimants, tolerance, max_overlap)
}

// Makes each segment a line of its own.
fn separate(segments: [Segment]) -> List<Polyline> { segments.map(segment => [segment]) }

fn outcome(segments: [Segment], points: [Point], max_overlap: Length = 0) -> List<Text> {
  found = matched(separate(segments), points, max_overlap: max_overlap)
  found.shapes.map((id, shape) => "{id} has {numbers.square_metres(shape.area.size())}")
    + found.problems.map(problem => "{problem.line}: {problem.message}")
}

fn ring_and_hole() -> List<Segment> { square(0, 0, 10) + square(4, 4, 2) }

test "a point in a hole owns the hole, and not the parcel around it" {
  expect outcome(ring_and_hole(), [at(5, 5), at(1, 1)]) == ["b has 96.0000", "a has 4.0000"]
  expect outcome(ring_and_hole(), [at(5, 5)])
    == ["a has 4.0000", "1: the area of 96.0000 m² with a corner at (0 0) has no reference point"]
}

test "an area with several points goes to nobody, even if they're the same point" {
  expect outcome(ring_and_hole(), [at(5, 5), at(1, 1), each(at(1, 1), at(9, 9))]) == [
    "a has 4.0000",
    "102: the area of 96.0000 m² with a corner at (0 0) has 2 reference points: record b (line 102), record c (line 103)",
  ]
}

test "a point on a boundary or outside owns nothing" {
  expect outcome(square(0, 0, 10), [at(0, 5), at(11, 5)]) == [
    "101: the reference point of record a at (0 5) is on a boundary",
    "102: the reference point of record b at (11 5) is in no closed area",
    "1: the area of 100.0000 m² with a corner at (0 0) has no reference point",
  ]
}

test "a parcel is left out if its hole can't be built, and other parcels stay" {
  expect outcome(square(0, 0, 10) + square(20, 0, 10) + [arc(4, 5, 6, 5, 4, 5)], [
    at(1, 1),
    at(21, 1),
  ])
    == [
      "b has 100.0000",
      "9: this arc's three points make no circle, or one that's out of range",
      "101: the reference point of record a at (1 1) is in an area that a faulty boundary reaches, so its parcel is left out",
    ]
}

test "faults in the lines are reported by line" {
  expect outcome(path([(0, 0), (3, 1), (1, 0), (1, 9)]), [])
    == ["1: this segment runs into the one on line 3 near (1 0.333)"]
  expect outcome(path([(0, 0), (3, 1), (1, 0)]), []) == [
    "1: this boundary ends at (0 0) without meeting another",
    "2: this boundary ends at (1 0) without meeting another",
  ]

  expect outcome(ring_and_hole() + path([(0, 0), (4, 4)]), [at(5, 5), at(9, 1)]) == [
    "a has 4.0000",
    "9: this boundary has the same area on both sides",
    "102: the reference point of record b at (9 1) is in an area that a faulty boundary reaches, so its parcel is left out",
  ]
}

test "a sliver that's inside out is reported, and so is the record beside it" {
  wedge = path([(-30, 40), (40, 40), (40, 30)]) + [arc(-30, 40, 0, 50, 40, 30)]
  north = path([(-30, 40), (-30, 99), (40, 99), (40, 40)])
  south = path([(-30, 40), (-30, -99), (40, -99), (40, 30)])
  expect outcome(wedge + north + south, [at(0, 90)], 11 * metre) == [
    "3: this segment and the one on line 1 turn a sliver inside out near (30 40)",
    "101: the reference point of record a at (0 90) is in an area that a faulty boundary reaches, so its parcel is left out",
  ]
}

// The border again, as two arcs whose inner points are up to 2 mm off.
fn split_copy(board: Board, border: Border, whole: Segment, edit rng: random.Rng) -> List<Segment> {
  inner = boards.stations[1..4].map(((along, above)) => {
    point = board.beside(border, (along, if whole.through is none { 0 } else { above }))
    nudged(point, rng.between(-2_000_000, 2_000_000), rng.between(-2_000_000, 2_000_000))
  })

  [
    Segment { start: whole.start, through: inner[0], end: inner[1] },
    Segment { start: inner[1], through: inner[2], end: whole.end },
  ]
}

// Whether the copy lies mostly on one side of the border, and is split on the other.
fn is_inside_out(whole: Segment, halves: [Segment]) -> Bool {
  split = halves[0].end
  side = if whole.through is none {
    plane.side(whole.start, whole.end, split)
  } else {
    whole.circle_side(split) * whole.bulge_side()
  }

  F64(side) * Ring(halves + [whole.reversed()]).signed_area > 0.0
}

fn rings_of(found: Findings, id: Text) -> List<Ring>? {
  area = try found.shapes.get(id)?.area
  [area.shell] + area.holes
}

test "a sliver costs the parcels at its ends, and the rest are as they'd be without it" (
  seed: u64,
) {
  set_time_limit(120s)
  var rng = random.new(seed)
  board = random_board(edit rng)
  (borders, lines, regions) = (board.borders(), board.lines(), board.regions())
  var harmless = List<Segment>(), harmful = List<Segment>()
  for i, whole in lines {
    if not rng.chance(0.15) { continue }
    halves = split_copy(board, borders[i], whole, edit rng)
    if is_inside_out(whole, halves) { harmful.append(halves) } else { harmless.append(halves) }
  }

  var reached = Set<Cell>()
  for i, line in lines {
    if harmful.any(half => line.has_end(half.start) or line.has_end(half.end)) {
      reached.extend([borders[i].0, borders[i].1])
    }
  }

  points = regions.map(region => board.centre(region.keys()[0]))
  without = matched(separate(lines + harmless), points, max_overlap: metre / 20)
  result = matched(separate(lines + harmless + harmful), points, max_overlap: metre / 20)
  expect result.problems.count(problem => problem.message.contains("inside out"))
    == harmful.size / 2
  for i, region in regions {
    expect without.shapes.has(record_id(i))
    if region.has_any(reached) {
      expect not result.shapes.has(record_id(i))
      expect result.problems.any(problem => problem.message.contains("record {record_id(i)} "))
    } else {
      expect rings_of(result, record_id(i)) == rings_of(without, record_id(i))
    }
  }
}

fn jittered(point: Point, edit rng: random.Rng) -> Point {
  nudged(point, rng.between(-2, 2) * metre / 1000, rng.between(-2, 2) * metre / 1000)
}

// A straight or an arc from `start` to a point that's far from every other, if each has its own
// `number`. It often runs within millimetres of the border, or of the way on beyond it.
fn spur(start: Point, border: Segment, number: Int, edit rng: random.Rng) -> Segment {
  (east, north) = ((border.end.x - border.start.x) / 1000, (border.end.y - border.start.y) / 1000)
  along = 100 * rng.between(-14, 14) + number + 1
  aside = if rng.chance(0.5) { 0 } else { rng.between(-400, 400) }
  end = jittered(
    nudged(border.start, along * east + aside * north, along * north - aside * east),
    edit rng,
  )
  if rng.chance(0.7) { return Segment { start, end } }

  (x, y) = ((end.x - start.x) / 100, (end.y - start.y) / 100)
  share = rng.between(1, 99)
  Segment { start, through: nudged(start, share * x + y, share * y - x), end }
}

// Lines that lead nowhere from the border's start, or from just beside it. They may come in two
// pieces with a gap, or begin with a tiny segment. If one runs on there, it's off the others' grid.
fn loose_lines(border: Segment, number: Int, edit rng: random.Rng) -> List<Polyline> {
  near = jittered(border.start, edit rng)
  bend = nudged(near, metre / 2000, 0)
  match rng.below(4) {
    0 => [[spur(near, border, number, edit rng)]]
    1 => [
      [spur(bend, border, number, edit rng).reversed(), spur(bend, border, number + 1, edit rng)],
    ]
    2 => {
      whole = spur(near, border, number, edit rng)
      [
        [whole],
        [
          Segment {
            start: nudged(whole.end, metre / 1000, 0),
            end: nudged(whole.end, 0, metre / 100),
          },
        ],
      ]
    }
    else => {
      first = nudged(border.start, metre / 2000, rng.between(1, 2) * metre / 1000)
      second = nudged(first, 0, metre / 1000)
      [[Segment { start: first, end: second }, spur(second, border, number, edit rng)]]
    }
  }
}

// A line that runs along the border, bends just beside each of its ends, and goes off from there.
fn grazing_line(border: Segment, number: Int, edit rng: random.Rng) -> Polyline {
  [start, end] = border.ends().map(it => nudged(jittered(it, edit rng), metre / 2000, 0))
    else panic("a border has two ends")
  [
    spur(start, border, number, edit rng).reversed(),
    Segment { start, end },
    spur(end, border, number + 1, edit rng),
  ]
}

test "a line that leads nowhere costs the parcel that it's in, and changes no other" (seed: u64) {
  set_time_limit(120s)
  var rng = random.new(seed)
  board = random_board(edit rng)
  points = board.regions().map(region => board.centre(region.keys()[0]))
  var lines = deliveries.chained(board.lines(), edit rng)
  has_gaps = rng.chance(0.7)
  if has_gaps { deliveries.open_gaps(edit lines, 1, edit rng) }
  borders = joining.join(Linework(lines), metre / 500, points).segments
  without = matched(lines, points, tolerance: metre / 500)
  expect without.problems == []

  // These may cross each other, but no border.
  var loose = List<Polyline>()
  for number in 0..rng.between(1, 12) {
    chosen = rng.choice(lines.flat_map(line => line)) else return
    border = if rng.chance(0.5) { chosen } else { chosen.reversed() }

    // Lone ends could join a grazing line, which would then lead somewhere.
    drawn: List<Polyline> = if has_gaps or number % 2 == 1 {
      loose_lines(border, 2 * number, edit rng)
    } else {
      [grazing_line(border, 2 * number, edit rng)]
    }

    if drawn.all(line => line.all(it => borders.all(other => contact(it, other) == :apart))) {
      loose.append(drawn)
    }
  }

  result = matched(lines + loose, points, tolerance: metre / 500)
  has_crossing = result.problems.any(problem => problem.message.contains("runs into"))
  expect result.problems.is_empty() == loose.is_empty()
  ends = loose.flat_map(line => line.flat_map(segment => [segment.start, segment.end]))
  for id, shape in without.shapes {
    if ends.any(end => shape.area.side_of(end) == :inside) {
      expect not result.shapes.has(id)
    } else if not (has_crossing and ends.any(end => shape.area.side_of(end) == :on_edge)) {
      expect rings_of(result, id) == rings_of(without, id)
    }
  }
}
