import random
import ./plane { Length, metre }
import ./segment { Segment }
import ./contact
import ./shapes { arc, at, nudged, path, square, straight }

fn areas_of(lines: [Segment], max_overlap: Length = 0) -> Areas {
  network = Network(lines, max_overlap)
  Areas(network, tracing.trace_walks(network).walks)
}

// The size in whole square metres, and the number of holes, of the area that a point is in.
fn found_at(areas: Areas, point: Point) -> (Int, Int)? {
  :inside(id) = areas.locate(point) else return none
  (try (areas.all[id].size() / 1e18).round().to_int(), areas.all[id].holes.size)
}

test "an island is a hole in the nearest ring around it" {
  areas = areas_of(square(0, 0, 100) + square(10, 10, 50) + square(20, 20, 10) + square(70, 70, 10))
  expect areas.all.size == 4
  expect found_at(areas, at(5, 5)) == (7400, 2)
  expect found_at(areas, at(15, 15)) == (2400, 1)
  expect found_at(areas, at(25, 25)) == (100, 0)
  expect areas.locate(at(10, 30)) == :on_edge
  expect areas.locate(at(-1, 30)) == :nowhere
}

test "neighbours on one island make one hole" {
  areas = areas_of(square(0, 0, 100) + square(10, 10, 10) + square(20, 10, 10))
  expect found_at(areas, at(5, 5)) == (9800, 1)
}

test "holes may touch the outer boundary, or each other, at a point" {
  areas = areas_of(
    square(0, 0, 100)
      + path([(0, 0), (20, 10), (10, 20), (0, 0)])
      + square(50, 50, 10)
      + square(60, 60, 10)
  )
  expect found_at(areas, at(90, 5)) == (9650, 3)
  expect found_at(areas, at(10, 10)) == (150, 0)
}

test "an island between an arc and its chord is on the arc's side" {
  halves: List<Segment> = [arc(-50, 0, 0, 50, 50, 0), straight(-50, 0, 50, 0)]
  areas = areas_of(halves + path([(-50, 0), (-50, 99), (50, 99), (50, 0)]) + square(0, 30, 10))
  expect found_at(areas, at(0, 10)) == (3827, 1)
  expect found_at(areas, at(0, 90)) == (5973, 0)
}

test "an overlap's sliver belongs to nobody, and the areas around it are as intended" {
  wedge = path([(-30, 40), (300, 40), (300, 0), (50, 0)]) + [arc(-30, 40, 0, 50, 50, 0)]
  north = path([(-30, 40), (-30, 99), (300, 99), (300, 40)])
  south = path([(-30, 40), (-30, -99), (50, -99), (50, 0)])
  areas = areas_of(wedge + north + south, 11 * metre)
  expect areas.all.size == 3
  expect found_at(areas, at(0, 90)) == (330 * 59, 0)
  expect areas.locate(at(0, 45)) == :on_edge
  expect Set.of([at(0, 90), at(99, 20), at(0, 0)].filter_map(point => found_at(areas, point))).size
    == 3
}

test "an overlap that outweighs its area is a tangle" {
  wedge = path([(-30, 40), (40, 40), (40, 30)]) + [arc(-30, 40, 0, 50, 40, 30)]
  north = path([(-30, 40), (-30, 99), (40, 99), (40, 40)])
  south = path([(-30, 40), (-30, -99), (40, -99), (40, 30)])
  sliver = Sliver { segments: [0, 2], near: at(30, 40) }
  expect areas_of(wedge + north + south, 11 * metre) fails Tangle { slivers: [sliver] }
}

// Adds random segments to a small grid, keeping those that cross nothing.
fn random_drawing(edit rng: random.Rng) -> List<Segment> {
  var lines = List<Segment>()
  for _ in 0..40 {
    [start, through, end] = List.filled_by(3, _ => at(rng.below(5), rng.below(5))) else continue
    line = Segment { start, end, through: if rng.chance(0.6) { through } else { none } }
    if start == end or line.bounds() is none { continue }
    if lines.all(other => contact.contact(line, other) == :apart) { lines.push(line) }
  }

  lines
}

test "lines that don't cross put each point in exactly one area" (seed: u64) {
  set_time_limit(120s)
  var rng = random.new(seed)
  lines = random_drawing(edit rng)
  areas = areas_of(lines + square(-99, -99, 200))
  expect (areas.all.sum(area => area.size()) / 1e18 - 40_000.0).abs() < 1e-6
  for _ in 0..20 {
    point = nudged(at(rng.below(5), rng.below(5)), rng.between(-1, 1), rng.between(-1, 1))
    if not lines.any(line => line.has_end(point) or line.passes(point)) {
      expect areas.locate(point) is :inside(_)
    }
  }
}
