// Draws arcs as short straights, for formats that have no curves. No decision depends on this.
must only panic explicitly

import ./linework { undirected }
import ./plane { Coordinate, Point, max_coordinate, metre }
import ./ring { Ring }
import ./segment { Segment }

// Between them, these keep the straights within a millimetre of their arc.
const max_height = metre * 9 / 10_000
const grid = metre / 10_000

// The ring's points, with the first one repeated at the end.
pub fn outline(ring: Ring) -> List<Point> {
  var points: List<Point> = [ring.segments[0].start]
  for segment in ring.segments {
    // Neighbours run along an arc in opposite directions, and have to get the very same points.
    forward = undirected(segment)
    var between = points_between(forward)
    if forward != segment { between.reverse() }
    points.append(between)
    points.push(segment.end)
  }

  points
}

fn points_between(segment: Segment) -> List<Point> {
  if segment.through is none { return [] }

  bulge = segment.bulge()
  sweep = segment.sweep()
  half_sweep_sine = 2.0 * bulge / (1.0 + bulge * bulge)
  radius = plane.distance(segment.start, segment.end) / (2.0 * half_sweep_sine.abs())

  // A part that turns through an angle rises at most `radius * angle² / 8` above its chord.
  needed = (sweep.abs() * (radius / (8.0 * F64(max_height))).sqrt()).ceil()
  parts = max(needed.to_int() else panic("an arc that has a box has a finite length"), 2)

  // Each point is found by turning and scaling the chord, since a flat arc's centre is far away.
  east = F64(segment.end.x - segment.start.x)
  north = F64(segment.end.y - segment.start.y)
  List.filled_by(parts - 1, i => {
    angle = sweep * F64(i + 1) / F64(parts)
    scale = (angle / 2.0).sin() / half_sweep_sine
    turn = (angle - sweep) / 2.0
    Point {
      x: shifted(segment.start.x, scale * (east * turn.cos() - north * turn.sin())),
      y: shifted(segment.start.y, scale * (east * turn.sin() + north * turn.cos())),
    }.rounded(grid)
  })
}

// An arc is in range, but rounding can put a point that's at the very edge just past it.
fn shifted(from: Coordinate, length: F64) -> Coordinate {
  step = length.round().to_int() else panic("an arc stays in its box")
  from + step.clamp(-max_coordinate - from, max_coordinate - from)
}
