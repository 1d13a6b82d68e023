import random
import /src/deliveries
import ./areas { Place }
import ./boards { random_board }
import ./exact { step }
import ./plane { Point, metre }
import ./segment { Segment }
import ./shapes { arc, at, linework_of, nudged, path, square, straight }

test "only the areas that a crossing reaches are doubtful" {
  lines = square(0, 0, 10) + square(50, 0, 10) + path([(2, 2), (8, 8)]) + path([(2, 8), (8, 2)])
  assembly = assemble(linework_of(lines), 0, 0)
  :inside(crossed) = assembly.areas.locate(at(1, 5)) else panic("expected an area")
  expect assembly.areas.all.size == 2 and assembly.doubtful == Set.of([crossed])
}

// This arc rises 10 m over the straight from (-30 40) to the east, and comes down through (30 40).
fn bow() -> Segment { arc(-30, 40, 0, 50, 40, 30) }

// Its lens is far larger than the rest of it.
fn wedge() -> List<Segment> { path([(-30, 40), (40, 40), (40, 30)]) + [bow()] }

// Where slivers are reported, and which of the points are in areas that are trusted.
fn slivers_and_trust(lines: [Segment], points: [Point]) -> (List<Point>, List<Bool>) {
  built = assemble(linework_of(lines + square(-99, -99, 200)), 0, 11 * metre)
  (
    built.faults.filter_map(fault => if fault is :inside_out(sliver) { sliver.near } else { none }),
    points.map(point => built.areas.locate(point) is :inside(id) and not built.doubtful.has(id)),
  )
}

test "a sliver is told from the outside of its island, even if it outweighs the rest" {
  lines = wedge() + square(40, 40, 2) + square(42, 42, 2)
  expect slivers_and_trust(lines, [at(41, 41), at(43, 43), at(0, 0)])
    == ([at(30, 40)], [false, true, false])
}

test "a hole that pokes out of its ring may turn the sliver between them inside out" {
  lines = path([(-30, 40), (41, 40), (41, 29), (-30, 40), (40, 30)]) + [bow()]
  expect slivers_and_trust(lines, [at(0, 0)]) == ([at(30, 40)], [false])
}

test "a ring that stands alone is taken as it is, but a stub on it still costs the area around it" {
  expect slivers_and_trust(wedge(), [at(0, 0)]) == ([], [true])
  expect slivers_and_trust(wedge() + [straight(40, 30, 50, 20)], [at(0, 0)]) == ([], [false])
}

test "areas agree with a flood fill of a board" (seed: u64) {
  set_time_limit(120s)
  var rng = random.new(seed)
  board = random_board(edit rng)
  assembly = assemble(linework_of(board.lines()), 0, 0)
  areas = assembly.areas
  expect assembly.faults == [] and assembly.doubtful.is_empty()

  var found = List<Place>()
  expect board.flood((-1, -1)).all(place => areas.locate(board.centre(place)) == :nowhere)
  for region in board.regions() {
    :inside(id) = areas.locate(board.centre(region.keys()[0])) else panic("a region has an area")
    expect region.all(other => areas.locate(board.centre(other)) == :inside(id))
    expect (areas.all[id].size() / 1e18 - board.size_of(region)).abs() < 1e-6
    found.push_unique(:inside(id))
  }

  expect found.size == areas.all.size

  // All along an arc, a few nanometres to either side of it is in the cell on that side.
  for (a, b), _ in board.bulges {
    (east, north) = board.tilted(b.0 - a.0, b.1 - a.1)
    sides = [a, b].map(place => areas.locate(board.centre(place)))
    for station in boards.stations {
      point = board.beside((a, b), station)
      expect [-1, 1].map(way => areas.locate(nudged(point, way * east, way * north))) == sides
      expect areas.locate(point) == :on_edge
    }
  }
}

test "an area is doubtful just if a boundary has it on both sides" (seed: u64) {
  set_time_limit(120s)
  var rng = random.new(seed)
  var board = random_board(edit rng)
  board.add_fences(edit rng)
  assembly = assemble(linework_of(board.lines()), 0, 0)
  expect assembly.areas.all.size == board.regions().size
  for region in board.regions() {
    :inside(id) =
      assembly.areas.locate(board.centre(region.keys()[0])) else panic("a region has an area")
    has_loose = board.borders().any(((a, b)) => region.has(a) and region.has(b))
    expect assembly.doubtful.has(id) == has_loose
    expect (assembly.areas.all[id].size() / 1e18 - board.size_of(region)).abs() < 1e-6
  }
}

// The model compares a point's distance from the centre with the radius, in exact fractions.
fn versus_radius(curved: Segment, through: Point, point: Point) -> Int {
  [b, c, p] = [through, curved.end, point].map(to => step(curved.start, to)) else panic("has three")
  scale = b.cross(c).mul_int(2)
  centre = c.scaled(b.dot(b)).minus(b.scaled(c.dot(c))).turned().negated()
  offset = p.scaled(scale).minus(centre)
  offset.dot(offset).compare(centre.dot(centre))
}

// Three points anywhere in a box, which is often so low that the arc is almost straight.
fn random_arc(edit rng: random.Rng) -> (Point, Point, Point) {
  (width, height) = (100 * metre, if rng.chance(0.3) { metre / 10 } else { 100 * metre })
  (east, north) = (rng.between(-3, 3), rng.between(1, 3))
  points = List.filled_by(3, _ => {
    (x, y) = (rng.below(width), rng.below(height))
    nudged(at(2_600_000, 1_200_000), x * east - y * north, x * north + y * east)
  })

  (points[0], points[1], points[2])
}

test "a point beside a hole's arc is on its true side, whatever the arc's shape" (seed: u64) {
  var rng = random.new(seed)
  (start, through, end) = random_arc(edit rng)
  curved = Segment { start, through, end }
  world = square(-100_000_000, -100_000_000, 200_000_000)
  box = curved.bounds() else return
  if box.east - box.west > 10_000_000 * metre { return }  // It has to fit in the world.

  areas = assemble(linework_of(world + [curved, Segment { start, end }]), 0, 0).areas
  hole = areas.all.find_where(area => area.holes.is_empty()) else panic("expected a hole")
  expect areas.all.size == 2

  // Each search ends with two points a nanometre apart, on either side of the circle. They're
  // beside the arc itself, or beside the rest of its circle.
  for _ in 0..8 {
    var inner = Point { x: (start.x + end.x) / 2, y: (start.y + end.y) / 2 }
    far = box.east - box.west + box.north - box.south
    var outer = nudged(inner, rng.between(-far, far), rng.between(-far, far))
    while max((outer.x - inner.x).abs(), (outer.y - inner.y).abs()) > 1 {
      middle = nudged(inner, (outer.x - inner.x) / 2, (outer.y - inner.y) / 2)
      if versus_radius(curved, through, middle) < 0 { inner = middle } else { outer = middle }
    }

    for point in [inner, outer] {
      (side, versus) = (plane.side(start, end, point), versus_radius(curved, through, point))
      if side == 0 or versus == 0 { continue }
      is_in_hole = side == plane.side(start, end, through) and versus < 0
      expect areas.locate(point) == :inside(if is_in_hole { hole } else { 1 - hole })
    }
  }
}

test "lines whose ends are all rounded differently make the same areas" (seed: u64) {
  var rng = random.new(seed)
  lines = random_board(edit rng).lines()
  var rounded: List<List<Segment>> = lines.map(line => [line])
  deliveries.open_gaps(edit rounded, 1, edit rng)
  joined = assemble(Linework(rounded), metre / 500, 0)
  expect joined.faults == []
  expect joined.areas.all.size == assemble(linework_of(lines), 0, 0).areas.all.size
}

// Rounding makes curves that were drawn as tangents cross near their node, in any order.
test "a fan of almost tangent arcs keeps the areas that were meant" (seed: u64) {
  var rng = random.new(seed)
  var lines =
    path([(0, 0), (-9, 30), (40, 30), (40, 6)]) + path([(0, 0), (-9, -30), (40, -30), (40, -6)])
  for north in -6..=6 by 3 {
    through = nudged(at(1, 0), 0, rng.between(-3, 3) * metre / 1000)
    lines.push(Segment { start: at(0, 0), through, end: at(40, north) })
    if north < 6 { lines.push(straight(40, north, 40, north + 3)) }
  }

  assembly = assemble(linework_of(lines), 0, metre / 20)
  expect assembly.faults == [] and assembly.areas.all.size == 6
  places = [-20, -4, -1, 1, 4, 20].map(north => assembly.areas.locate(at(39, north)))
  expect places.all(place => place is :inside(_) and places.count(other => other == place) == 1)
}

// These cross, touch, repeat, overlap and stop short of each other in every way.
fn scribble(edit rng: random.Rng) -> List<Segment> {
  var lines = List<Segment>()
  for _ in 0..rng.between(1, 12) {
    [start, through, end] = List.filled_by(3, _ => at(rng.below(4), rng.below(4))) else continue
    lines.push(Segment { start, end, through: if rng.chance(0.5) { through } else { none } })
  }

  lines + square(-9, -9, 20)
}

test "even faulty lines give the same result in any order and direction" (seed: u64) {
  var rng = random.new(seed)
  tolerance = rng.below(2) * metre
  max_overlap = rng.below(3) * metre
  lines = scribble(edit rng)
  var shuffled = lines.map(line => if rng.chance(0.5) { line.reversed() } else { line })
  rng.shuffle(edit shuffled)
  expect assemble(linework_of(shuffled), tolerance, max_overlap)
    == assemble(linework_of(lines), tolerance, max_overlap)
}
