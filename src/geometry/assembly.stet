// The whole way from loose segments to areas.
import ./areas { Areas }
import ./fault { Fault }
import ./joining
import ./linework { Linework }
import ./network { Network }
import ./plane { Length }
import ./tracing

pub data Assembly {
  areas: Areas,
  faults: List<Fault>,
  doubtful: Set<Size>,  // the areas that a fault reaches, whose true shape is unknown
}

pub fn assemble(lines: Linework, tolerance: Length, max_overlap: Length) -> Assembly {
  joined = joining.join(lines, tolerance)
  network = Network(joined.segments, max_overlap)
  traced = tracing.trace_walks(network)
  areas = Areas(network, traced.walks)
  var doubtful = Set<Size>()
  for end in network.faulty_ends().keys() + joined.gaps.map(gap => gap.end) {
    for (area, _) in areas.touching(end) { doubtful.add(area) }
  }

  faults = joined.gaps.map(gap => Fault.unjoined(gap.arc, gap.end, gap.target))
    + network.faults
    + tracing.loose_faults(network, traced.loose)
  Assembly { areas, faults, doubtful }
}
