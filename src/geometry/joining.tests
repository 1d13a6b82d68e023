import random
import /src/deliveries
import ./plane { metre }
import ./shapes { at, linework_of, nudged, path, square, straight }

// Joins segments that are each a line of their own.
fn joined(lines: [Segment], tolerance: Length) -> List<Segment> {
  joined_lines(lines.map(line => [line]), tolerance)
}

// The joined segments, in the order and direction that they were given in.
fn joined_lines(lines: [List<Segment>], tolerance: Length) -> List<Segment> {
  standard = Linework(lines)
  moved = join(standard, tolerance).segments
  lines.flat_map(line => line.map(given => {
    at = standard.segments.find(linework.undirected(given)) else panic("no segment is lost")
    if standard.segments[at] == given { moved[at] } else { moved[at].reversed() }
  }))
}

test "an end is joined at the tolerance, and not beyond it" {
  lines = [straight(0, 0, 50, 0), straight(53, 4, 90, 90)]
  expect joined(lines, 5 * metre) == [straight(0, 0, 50, 0), straight(50, 0, 90, 90)]
  expect joined(lines, 5 * metre - 1) == lines
}

test "an end goes to the nearest point, and points partway along a line stay put" {
  (west, east) = (path([(0, 90), (49, 0), (0, -90)]), path([(99, 90), (52, 0), (99, -90)]))
  expect joined_lines([west, east, [straight(51, 0, 51, 90)]], 5 * metre)
    == west + east + [straight(52, 0, 51, 90)]
}

test "a point partway along a line stays put, even if another line ends there" {
  outer = path([(0, 0), (10, 0), (20, 0), (20, 10), (10, 10), (0, 10), (0, 0)])
  tip = nudged(at(10, 0), metre / 1000, metre / 1000)
  island: List<Segment> = [
    Segment { start: at(12, 5), end: tip },
    Segment { start: tip, end: at(15, 2) },
    straight(15, 2, 12, 5),
  ]

  divider = path([(10, 0), (10, 10)])
  expect joined_lines([outer, divider, island], metre / 500) == outer + divider + island
}

test "a line that ends on one of its own points doesn't move it" {
  lasso = path([(0, 0), (50, 0), (50, 50), (0, 50), (50, 0)])
  corner = path([(99, 90), (52, 0), (99, -90)])
  expect joined_lines([lasso, corner], 5 * metre) == lasso + corner
}

test "a stray end comes to the point where more lines meet" {
  corner = path([(99, 90), (52, 0), (99, -90)])
  expect joined(corner + [straight(0, 0, 51, 0)], 5 * metre) == corner + [straight(0, 0, 52, 0)]
}

test "four ends that already meet in pairs stay as they are" {
  lines = path([(0, 90), (50, 0), (0, -90)]) + path([(99, 90), (51, 0), (99, -90)])
  expect joined(lines, 5 * metre) == lines
}

test "a row of ends doesn't collapse into one" {
  lines = [straight(0, 0, 0, 90), straight(4, 0, 40, 90), straight(8, 0, 80, 90)]
  expect joined(lines, 5 * metre).map(line => line.start) == [at(0, 0), at(0, 0), at(8, 0)]
}

test "an end that its line repeats is still joined" {
  end = nudged(at(50, 0), 1, 0)
  lines = [
    straight(0, 0, 50, 0),
    Segment { start: end, end },
    Segment { start: end, end: at(9, 9) },
  ]
  [first, _, last] = joined(lines, 1) else panic("joining keeps every segment")
  expect first.end == last.start
}

test "segments that are shorter than the tolerance are kept" {
  lines = each(square(0, 0, 1), path([(0, 0), (90, 0), (90, 1), (90, 2), (0, 2), (0, 0)]))
  expect joined(lines, 5 * metre) == lines
}

// An arc from beside the origin, which swings by half a metre if that end moves there.
fn touchy_arc() -> Segment {
  start = nudged(at(0, 0), 0, metre / 1000)
  Segment { start, through: nudged(start, metre / 100, 0), end: at(20, 0) }
}

test "other ends come to an arc whose curve would drift" {
  corner = path([(-9, 20), (0, 0), (-9, -20)])
  [arc, north, south] = joined([touchy_arc()] + corner, metre / 500) else panic("expected three")
  expect arc == touchy_arc() and north.end == arc.start and south.start == arc.start
}

test "such an arc's end stays open if the other point can't move either" {
  lines = Linework([[touchy_arc()], path([(-9, 20), (0, 0), (-9, -20)])])
  expect join(lines, metre / 500) == Joined {
    segments: lines.segments,
    moves: Moves {},
    gaps: [Gap { segment: 2, end: touchy_arc().start, target: at(0, 0), obstacle: :drift }],
  }
}

test "the moves at an arc's two ends are judged together" {
  // This is most of a circle. Either move shifts it by 1.6 m, and the two together by 2.3 m.
  wide = Segment { start: at(-15, -20), through: at(0, 25), end: at(15, -20) }
  west = path([(-9, -90), (-14, -19), (-99, -90)])
  east = path([(9, -90), (16, -21), (99, -90)])
  expect join(Linework([[wide], each(west, east)]), 2 * metre).gaps == []
  expect join(Linework([[wide], west, east]), 2 * metre).gaps.size == 1
}

// Straights and arcs that run around three hubs, and between any two. At each hub, their ends are
// up to 1.5 mm apart. Some of the arcs swing easily.
fn random_web(edit rng: random.Rng) -> Linework {
  hubs = [at(0, 0), at(40, 0), at(20, 30)]
  var segments = List<Segment>()
  for i in 0..rng.between(3, 7) {
    from = if i < 3 { i } else { rng.below(3) }
    [start, end] = [from, (from + 1) % 3].map(hub => {
      nudged(hubs[hub], rng.below(2) * metre / 1000, rng.below(2) * metre / 1000)
    }) else panic("a segment has two ends")

    through: Point? = if rng.chance(0.5) { none } else { random_middle(start, end, edit rng) }
    segments.push(Segment { start, through, end })
  }

  Linework(deliveries.chained(segments, edit rng))
}

fn random_middle(start: Point, end: Point, edit rng: random.Rng) -> Point {
  (east, north) = ((end.x - start.x) / 100, (end.y - start.y) / 100)
  (along, aside) = (rng.between(1, 99), rng.between(1, 200) / rng.between(1, 9) + 1)
  nudged(start, along * east + aside * north, along * north - aside * east)
}

// Reference points that are just beside some of the straights, and so hold some ends back.
fn markers_beside(lines: Linework, edit rng: random.Rng) -> List<Point> {
  lines.segments.filter(it => it.through is none and rng.chance(0.5)).map(it => Point {
    x: (it.start.x + it.end.x) / 2 + rng.between(-400_000, 400_000),
    y: (it.start.y + it.end.y) / 2 + rng.between(-400_000, 400_000),
  })
}

// The points, as they were drawn, whose segments end here once they're joined.
fn gathered_at(point: Point, lines: Linework, result: Joined) -> Set<Point> {
  var points = Set<Point>()
  for id, given in lines.segments {
    if result.segments[id].start == point { points.add(given.start) }
    if result.segments[id].end == point { points.add(given.end) }
  }

  points
}

fn junctions_among(points: Set<Point>, lines: Linework) -> Int {
  points.count(point => lines.segments.count(segment => segment.has_end(point)) >= 2)
}

test "no two junctions are merged, and a lone end is joined unless it's reported" (seed: u64) {
  var rng = random.new(seed)
  lines = random_web(edit rng)
  result = join(lines, metre / 500, markers_beside(lines, edit rng))
  for end in result.segments.flat_map(segment => copy segment.ends()[..]) {
    expect junctions_among(gathered_at(end, lines, result), lines) <= 1
    expect result.segments.count(segment => segment.has_end(end)) >= 2
      or result.gaps.any(gap => drawing.is_within(gap.end, end, metre / 500))
      or lines.anchors.has(end)
  }
}

test "the tip of a line that doubles back is partway along it, and stays put" {
  (spike, ring) = (path([(0, 0), (50, 0), (0, 0)]), path([(0, 0), (51, 1), (0, 50), (0, 0)]))
  expect joined_lines([spike, ring], 5 * metre) == spike + ring
}

// Whether all that ends at `from` once it's joined could go to `to`, and break no rule.
fn could_come(from: Point, to: Point, lines: Linework, result: Joined, markers: [Point]) -> Bool {
  coming = gathered_at(from, lines, result)
  if coming.any(point => lines.anchors.has(point) or result.gaps.any(gap => gap.end == point))
      or junctions_among(gathered_at(to, lines, result).union(coming), lines) > 1 {
    return false
  }

  for id, given in lines.segments {
    var trial = result.segments[id]
    if trial.start == from { trial.start = to }
    if trial.end == from { trial.end = to }
    if moves.obstacle_to(given, trial, Markers(markers), metre / 500) is not none { return false }
  }

  true
}

test "a gap stays open only if the other point can't come either" (seed: u64) {
  var rng = random.new(seed)
  lines = random_web(edit rng)
  markers = markers_beside(lines, edit rng)
  result = join(lines, metre / 500, markers)
  for gap in result.gaps {
    id = lines.segments.find_where(it => it.has_end(gap.target)) else panic("a target is an end")
    (given, now) = (lines.segments[id], result.segments[id])
    target = if given.start == gap.target { now.start } else { now.end }
    expect gathered_at(gap.end, lines, result).has(gap.end)
    expect not could_come(target, gap.end, lines, result, markers)
  }
}

test "an arc that's given again with another middle point still has a lone end" {
  copies = [shapes.arc(-50, 0, 0, 50, 50, 0), shapes.arc(-50, 0, 30, 40, 50, 0)]
  ring = path([(-49, 0), (0, -20), (50, 0), (-49, 0)])
  expect joined(copies + ring, metre) == copies + path([(-50, 0), (0, -20), (50, 0), (-50, 0)])
}
