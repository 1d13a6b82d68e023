import random
import ./areas { Place }
import ./plane { Point, metre }
import ./segment { Segment }
import ./shapes { arc, at, linework_of, nudged, path, square, straight }

test "only the areas that a crossing reaches are doubtful" {
  lines = square(0, 0, 10) + square(50, 0, 10) + path([(2, 2), (8, 8)]) + path([(2, 8), (8, 2)])
  assembly = assemble(linework_of(lines), 0, 0)
  :inside(crossed) = assembly.areas.locate(at(1, 5)) else panic("expected an area")
  expect assembly.areas.all.size == 2 and assembly.doubtful == Set.of([crossed])
}

// The model is a board of cells in three colours, with a boundary between cells that differ.
// Colour 0 is also the world outside. A flood fill says which cells make up one area.
const cells = 6
const cell = 80

// Some boundaries bulge 10 m to the east or north, as arcs with a radius of 85 m.
data Board { colours: Map<(Int, Int), Int>, bulges: Set<((Int, Int), (Int, Int))> }

fn random_board(edit rng: random.Rng) -> Board {
  var board = Board { colours: Map(), bulges: Set() }
  usual = rng.below(3)
  for x in 0..cells {
    for y in 0..cells {
      board.colours[(x, y)] = if rng.chance(0.5) { usual } else { rng.below(3) }
    }
  }

  for pair in board.borders() {
    if rng.chance(0.4) { board.bulges.add(pair) }
  }

  board
}

fn Board.colour(self, place: (Int, Int)) -> Int { @colours.get(place) else 0 }

// Each pair of neighbours that differ, with the western or southern one first.
fn Board.borders(self) -> List<((Int, Int), (Int, Int))> {
  var pairs = List<((Int, Int), (Int, Int))>()
  for x in -1..cells {
    for y in -1..cells { pairs.extend([((x, y), (x + 1, y)), ((x, y), (x, y + 1))]) }
  }

  pairs.filter(((a, b)) => @colour(a) != @colour(b))
}

fn Board.lines(self) -> List<Segment> {
  @borders().map(((a, b)) => {
    (x, y) = (b.0 * cell, b.1 * cell)
    match (a.0 == b.0, @bulges.has((a, b))) {
      (true, true) => arc(x, y, x + 40, y + 10, x + cell, y)
      (true, false) => straight(x, y, x + cell, y)
      (false, true) => arc(x, y, x + 10, y + 40, x, y + cell)
      (false, false) => straight(x, y, x, y + cell)
    }
  })
}

fn Board.flood(self, start: (Int, Int)) -> Set<(Int, Int)> {
  var reached = Set.of([start]), pending: List<(Int, Int)> = [start]
  while pending.pop() is some((x, y)) {
    for next in [(x + 1, y), (x - 1, y), (x, y + 1), (x, y - 1)] {
      if -1 <= next.0 <= cells
          and -1 <= next.1 <= cells
          and @colour(next) == @colour(start)
          and not reached.has(next) {
        reached.add(next)
        pending.push(next)
      }
    }
  }

  reached
}

fn Board.size_of(self, region: Set<(Int, Int)>) -> F64 {
  bulge = 85.0 * 85.0 * (40.0 / 85.0).asin() - 40.0 * 75.0
  gained = @bulges.count(((a, _)) => region.has(a)) - @bulges.count(((_, b)) => region.has(b))
  F64(region.size * cell * cell) + F64(gained) * bulge
}

fn centre(place: (Int, Int)) -> Point { at(place.0 * cell + 40, place.1 * cell + 40) }

test "areas agree with a flood fill of a board" (seed: u64) {
  set_time_limit(120s)
  var rng = random.new(seed)
  board = random_board(edit rng)
  assembly = assemble(linework_of(board.lines()), 0, 0)
  areas = assembly.areas
  expect assembly.faults == [] and assembly.doubtful.is_empty()

  var seen = board.flood((-1, -1)), found = List<Place>()
  expect seen.all(place => areas.locate(centre(place)) == :nowhere)
  for place, _ in board.colours {
    if seen.has(place) { continue }
    region = board.flood(place)
    seen.add_all(region)
    :inside(id) = areas.locate(centre(place)) else panic("a region has an area")
    expect region.all(other => areas.locate(centre(other)) == :inside(id))
    expect (areas.all[id].size() / 1e18 - board.size_of(region)).abs() < 1e-6
    found.push_unique(:inside(id))
  }

  expect found.size == areas.all.size

  // One nanometre to either side of an arc's top is in the cell on that side.
  for (a, b) in board.bulges {
    (east, north) = (b.0 - a.0, b.1 - a.1)
    top = nudged(centre(a), east * 50 * metre, north * 50 * metre)
    expect areas.locate(nudged(top, -east, -north)) == areas.locate(centre(a))
    expect areas.locate(nudged(top, east, north)) == areas.locate(centre(b))
    expect areas.locate(top) == :on_edge
  }
}

test "lines whose ends are all rounded differently make the same areas" (seed: u64) {
  var rng = random.new(seed)
  lines = random_board(edit rng).lines()
  millimetre = metre / 1000
  rounded = lines.map(line => Segment {
    start: nudged(line.start, rng.below(2) * millimetre, rng.below(2) * millimetre),
    end: nudged(line.end, rng.below(2) * millimetre, rng.below(2) * millimetre),
    through: line.through,
  })

  joined = assemble(linework_of(rounded), 2 * millimetre, 0)
  expect joined.faults == []
  expect joined.areas.all.size == assemble(linework_of(lines), 0, 0).areas.all.size
}

// Rounding makes curves that were drawn as tangents cross near their node, in any order.
test "a fan of almost tangent arcs keeps the areas that were meant" (seed: u64) {
  var rng = random.new(seed)
  var lines =
    path([(0, 0), (-9, 30), (40, 30), (40, 6)]) + path([(0, 0), (-9, -30), (40, -30), (40, -6)])
  for north in -6..=6 by 3 {
    through = nudged(at(1, 0), 0, rng.between(-3, 3) * metre / 1000)
    lines.push(Segment { start: at(0, 0), through, end: at(40, north) })
    if north < 6 { lines.push(straight(40, north, 40, north + 3)) }
  }

  assembly = assemble(linework_of(lines), 0, metre / 20)
  expect assembly.faults == [] and assembly.areas.all.size == 6
  places = [-20, -4, -1, 1, 4, 20].map(north => assembly.areas.locate(at(39, north)))
  expect places.all(place => place is :inside(_) and places.count(other => other == place) == 1)
}

// These cross, touch, repeat, overlap and stop short of each other in every way.
fn scribble(edit rng: random.Rng) -> List<Segment> {
  var lines = List<Segment>()
  for _ in 0..rng.between(1, 12) {
    [start, through, end] = List.filled_by(3, _ => at(rng.below(4), rng.below(4))) else continue
    lines.push(Segment { start, end, through: if rng.chance(0.5) { through } else { none } })
  }

  lines + square(-9, -9, 20)
}

fn outcome(lines: [Segment], tolerance: Length, max_overlap: Length) -> Assembly? {
  assemble(linework_of(lines), tolerance, max_overlap) catch _ { none }
}

test "even faulty lines give the same result in any order and direction" (seed: u64) {
  var rng = random.new(seed)
  tolerance = rng.below(2) * metre
  max_overlap = rng.below(3) * metre
  lines = scribble(edit rng)
  var shuffled = lines.map(line => if rng.chance(0.5) { line.reversed() } else { line })
  rng.shuffle(edit shuffled)
  expected = outcome(lines, tolerance, max_overlap)
  expect outcome(shuffled, tolerance, max_overlap) == expected
  expect expected is not none or max_overlap > 0
}
