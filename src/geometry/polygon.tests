import random
import ./assembly { assemble }
import ./boards { random_surface }
import ./linework { undirected }
import ./plane { metre }
import ./segment { Segment }
import ./shapes { arc, at, linework_of, path, square, straight }

// Its size in square metres, and its number of holes.
fn polygon_of(lines: [Segment]) -> (F64, Int) {
  built = assemble(linework_of(lines), 0, 11 * metre)
  expect built.faults == []
  found = sole_polygon(built.areas.all)
  ((found.size() / 1e18).round(), found.holes.size)
}

test "holes may touch the outer ring, or each other, at a point" {
  holes = path([(0, 0), (20, 10), (10, 20), (0, 0)]) + square(50, 50, 10) + square(60, 60, 10)
  expect polygon_of(square(0, 0, 100)) == (10_000.0, 0)
  expect polygon_of(square(0, 0, 100) + holes) == (9650.0, 3)
}

test "a hole may be larger than what's left around it" {
  expect polygon_of(square(0, 0, 100) + square(1, 1, 98)) == (396.0, 1)
}

test "a ring that meets no other isn't inside out, even if its overlap outweighs it" {
  wedge = path([(-30, 40), (40, 40), (40, 30)]) + [arc(-30, 40, 0, 50, 40, 30)]
  expect polygon_of(wedge) == (363.0, 0)
  expect polygon_of(wedge + square(-99, -99, 200)) == (40_000.0 - 363.0, 1)
}

test "a second outer ring or a ring in a hole leaves no polygon, even if they touch" {
  expect polygon_of([]) fails :empty
  expect polygon_of(square(0, 0, 100) + square(each(100, 200), 100, 1)) fails :outer_rings(2)
  inner = path([(each(10, 12), 10), (20, 15), (15, 20)])
  closed = inner + [Segment { start: at(15, 20), end: inner[0].start }]
  hole = path([(10, 10), (50, 5), (50, 50), (10, 50), (10, 10)])
  expect polygon_of(square(0, 0, 100) + hole + closed) fails :ring_in_hole
}

test "a line, a hole or a chain of holes may cut a polygon in two" {
  cuts: List<List<Segment>> = [
    [straight(0, 0, 100, 100)],
    path([(0, 0), (60, 40), (100, 100), (40, 60), (0, 0)]),
    path([(0, 0), (30, 20), (50, 50), (80, 70), (100, 100), (70, 80), (50, 50), (20, 30), (0, 0)]),
    square(10, 10, 10) + square(20, 10, 10),
    square(20, 10, 10) + square(30, 20, 10) + square(20, 30, 10) + square(10, 20, 10),
  ]

  for cut in cuts { expect polygon_of(square(0, 0, 100) + cut) fails :divided }
}

fn polygon_if_sound(lines: [Segment], max_overlap: plane.Length) -> Area? {
  built = assemble(linework_of(lines), 0, max_overlap)
  if not built.faults.is_empty() { return none }

  sole_polygon(built.areas.all) catch _ { return none }
}

test "a board makes a polygon just if one region has every border on its edge" (seed: u64) {
  var rng = random.new(seed)
  board = random_surface(edit rng)
  found = polygon_if_sound(board.lines(), 0)
  expect (found is none) == (board.sole_region() is none)
  if found is some(area) and board.sole_region() is some(region) {
    expect (area.size() / 1e18 - board.size_of(region)).abs() < 1e-6
  }
}

// Up to three points of a small grid, with arcs and straights between them.
fn random_ring(edit rng: random.Rng) -> List<Segment> {
  corners = Set.of(List.filled_by(3, _ => at(4 * rng.below(4), 4 * rng.below(4)))).keys()
  var ring = List<Segment>()
  for i, start in corners {
    var side = Segment { start, end: corners[(i + 1) % corners.size] }
    if rng.chance(0.4) {
      side.through = plane.Point { x: rng.below(12 * metre), y: rng.below(12 * metre) }
    }

    ring.push(side)
  }

  ring
}

test "however its rings touch and overlap, a polygon has each segment once" (seed: u64) {
  set_time_limit(120s)
  var rng = random.new(seed)
  var lines: List<Segment> = if rng.chance(0.5) { square(-99, -99, 200) } else { [] }
  for _ in 0..40 {
    more = lines + random_ring(edit rng)
    found = polygon_if_sound(more, 50 * metre) else continue
    kept = found.shell.segments + found.holes.flat_map(hole => hole.segments)

    // A repeated point is no segment.
    given =
      Set.of(more.filter(it => it != Segment { start: it.start, end: it.start }).map(undirected))
    expect kept.size == given.size and Set.of(kept.map(undirected)) == given
    lines = more
  }
}
