// The whole way from loose segments to areas.
import ./areas { Areas }
import ./fault { Fault, SegmentId }
import ./joining
import ./joining/moves { Moves }
import ./linework { Linework }
import ./network { Network }
import ./plane { Length, Point }
import ./ring_proof { true_side }
import ./tracing

pub data Assembly {
  areas: Areas,
  faults: List<Fault>,
  doubtful: Set<Size>,  // the areas that a fault reaches, whose true shape is unknown
  moves: Moves,
}

// Whether each area that the point is in or on is doubtful.
spec fn is_doubted(point: Point, areas: Areas, doubtful: Set<Size>) -> Bool {
  opaque
  every id, area in areas.all {
    if true_side(area.shell, point) != :outside and not area.lacks(point) { doubtful.has(id) }
  }
}

// Joining moves no boundary across any of the `markers`.
pub fn assemble(
  lines: Linework,
  tolerance: Length,
  max_overlap: Length,
  markers: [Point] = [],
) -> Assembly {
  // Each fault is passed on, and makes the areas at its ends doubtful. Slivers are faults too.
  spec closed = joining.join(lines, tolerance, markers)
  spec checked = untangle(Network(closed.segments, max_overlap)).network
  claim every fault in checked.faults { result.faults.has(fault) }
  claim every end in checked.faulty_ends() { is_doubted(end, result.areas, result.doubtful) }
  claim every gap in closed.gaps {
    result.faults.has(:unjoined(gap)) and is_doubted(gap.end, result.areas, result.doubtful)
  }

  // No area is trusted if a boundary is reported to end in it.
  claim every fault in result.faults {
    if fault is :loose_end(_, end) { is_doubted(end, result.areas, result.doubtful) }
  }

  claim identical(result.moves, closed.moves)

  joined = joining.join(lines, tolerance, markers)
  Untangled { network, areas, loose } = untangle(Network(joined.segments, max_overlap))
  faults = joined.gaps.map(gap => Fault.unjoined(gap))
    + network.faults
    + tracing.loose_faults(network, loose)

  // A loose boundary that touches no ring is found by its ends, and any other by its walk.
  ends = network.faulty_ends().keys() + joined.gaps.map(gap => gap.end) + loose_ends(faults)
  var doubtful = areas_at(ends, areas)
  for id, area in areas.all {
    if area.has_loose { doubtful.add(id) }
  }

  Assembly { areas, faults, doubtful, moves: joined.moves }
}

data Untangled { network: Network, areas: Areas, loose: List<SegmentId> }

// Sets slivers aside until none is inside out. That merges the areas beside them, which may make
// another sliver, but each round leaves fewer segments.
fn untangle(take network: Network) -> Untangled {
  claim result.network.keeps_faults_of(old network)

  loop {
    traced = tracing.trace_walks(network)
    areas = Areas(network, traced.walks) catch tangle {
      network.set_aside(tangle.slivers)
      continue
    }

    return Untangled { network, areas, loose: traced.loose }
  }
}

fn loose_ends(faults: [Fault]) -> List<Point> {
  faults.filter_map(fault => if fault is :loose_end(_, end) { end } else { none })
}

fn areas_at(points: [Point], areas: Areas) -> Set<Size> {
  claim every point in points { is_doubted(point, areas, result) }

  var found = Set<Size>()
  for point in points {
    for (area, _) in areas.touching(point) { found.add(area) }
  }

  found
}
