// Whether some lines make just one outer ring and its holes.
import ./areas { Area }

pub type Flaw =
  | empty             // there's no ring
  | divided           // a segment runs between two parts of the polygon, or of one of its holes
  | outer_rings(Int)  // there are this many, and not one
  | ring_in_hole

// `areas` has all that the lines enclose, so the inside of each hole is among them. The lines have
// to be free of faults, since faulty and loose segments are in no area's rings.
pub fn sole_polygon(areas: [Area]) -> Area {
  // Each hole has at least one area in it. If that accounts for all the others, then no segment is
  // left that isn't on this one's rings.
  areas.first_where(area => area.holes.size == areas.size - 1) else fail flaw_of(areas)
}

fn flaw_of(areas: [Area]) -> Flaw {
  if areas.is_empty() { return :empty }

  sides = Set.of(areas.flat_map(area => area.shell.segments))
  if sides.any(side => sides.has(side.reversed())) { return :divided }

  // With nothing divided, each area either fills a hole or is in none.
  outer_rings = areas.size - areas.sum(area => area.holes.size)
  if outer_rings > 1 { :outer_rings(outer_rings) } else { :ring_in_hole }
}
