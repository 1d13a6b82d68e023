// Works out which rings are holes in which others, and which area a point is in.
import ./box_tree { BoxTree, are_meeting }
import ./fault { SegmentId, Sliver }
import ./network { Edge, Network }
import ./plane { Point }
import ./ring { Ring, Side }
import ./ring_proof { true_side }
import ./slivers
import ./tracing { Walk }

pub type Area {
  pub readonly shell: Ring,          // runs counterclockwise
  pub readonly holes: List<Ring>,    // each runs clockwise
  pub readonly landmark: SegmentId,  // a segment of the shell, by which reports name the area
  pub readonly has_loose: Bool,      // whether a loose boundary leads into it from one of its rings
  hole_tree: BoxTree,
}
  claim @hole_tree.is_of(@holes.map(hole => hole.bounds))

pub type Areas { pub readonly all: List<Area>, tree: BoxTree }
  claim @tree.is_of(@all.map(area => area.shell.bounds))

pub type Place = inside(Size) | on_edge | nowhere

// There's no telling the areas apart until these slivers' segments are set aside.
pub data Tangle { slivers: List<Sliver> }

// A ring, and the segments that it was made of.
data Traced { ring: Ring, ids: List<SegmentId> }

data Draft { shell: Traced, holes: List<Ring>, has_loose: Bool }

// A walk with a positive size goes around the inside of an area. Its largest ring is the shell, and
// the others are holes that touch that one. Any other walk goes around the outside of an island of
// connected lines, which is a hole in the smallest area around it.
pub fn Areas.new(network: Network, walks: [Walk]) -> Areas {
  traced = walks.map(walk => walk.rings.map(edges => ring_of(network, edges)))
  sizes = traced.map(rings => rings.sum(part => part.ring.signed_area))
  inside_out = slivers.inside_out(network, walks, sizes)
  if not inside_out.is_empty() { fail Tangle { slivers: inside_out } }

  var drafts = List<Draft>(), outlines = List<(Ring, Bool)>()
  for at, rings in take traced {
    has_loose = walks[at].has_loose
    if sizes[at] > 0.0 and rings.find_max_by(part => part.ring.signed_area) is some(largest) {
      holes = (rings[..largest] + rings[largest + 1..]).map(part => part.ring)
      drafts.push(Draft { shell: rings[largest], holes, has_loose })
    } else {
      for part in rings { outlines.push((part.ring, has_loose)) }
    }
  }

  tree = BoxTree(drafts.map(draft => draft.shell.ring.bounds))
  for (outline, has_loose) in take outlines {
    // An island touches no lines but its own, so any one of its points tells where it is.
    point = outline.segments[0].start
    around =
      tree.meeting(point.bounds()).filter(id => drafts[id].shell.ring.side_of(point) == :inside)
    if around.min_by(id => drafts[id].shell.ring.signed_area) is some(id) {
      drafts[id].holes.push(outline)
      if has_loose { drafts[id].has_loose = true }
    }
  }

  var all = List<Area>()
  for draft in take drafts { all.push(Area(draft)) }
  Areas { all, tree }
}

fn Area.new(take draft: Draft) -> Area {
  Draft { shell, holes, has_loose } = take draft
  hole_tree = BoxTree(holes.map(hole => hole.bounds))
  Area { landmark: shell.ids[0], shell: take shell.ring, holes, has_loose, hole_tree }
}

// The ring starts at its westernmost node.
fn ring_of(network: Network, edges: [Edge]) -> Traced {
  first = edges.find_min_by(edge => network.segment_of(edge).start) else panic("a ring has edges")
  turned = edges[first..] + edges[..first]
  Traced {
    ring: Ring(turned.map(edge => network.segment_of(edge))),
    ids: turned.map(edge => edge.id),
  }
}

// In square nanometres, without the holes.
pub fn Area.size(self) -> F64 { @shell.signed_area + @holes.sum(hole => hole.signed_area) }

// These two are about every hole of the area, and every segment of each ring.
pub spec fn Area.holds(self, point: Point) -> Bool {
  opaque
  true_side(@shell, point) == :inside
    and every hole in @holes { true_side(hole, point) == :outside }
}

pub spec fn Area.lacks(self, point: Point) -> Bool {
  opaque
  (any hole in @holes { true_side(hole, point) == :inside })
    or (true_side(@shell, point) == :outside
      and every hole in @holes { true_side(hole, point) == :outside })
}

pub fn Area.side_of(self, point: Point) -> Side {
  claim (result == :inside) == @holds(point)
  claim (result == :outside) == @lacks(point)

  nearby = @hole_tree.meeting(point.bounds())
  prove every id, hole in @holes {
    if not nearby.has(id) { true_side(hole, point) == :outside }
  } by {
    ring.is_outside_beyond_bounds(hole, point)
  }

  side_with_holes(@shell.side_of(point), nearby.map(id => @holes[id].side_of(point)))
}

fn side_with_holes(shell: Side, holes: [Side]) -> Side {
  claim (result == :inside) == (shell == :inside and every hole in holes { hole == :outside })

  if holes.has(:inside) { :outside } else if holes.has(:on_edge) { :on_edge } else { shell }
}

// Each area that the point is in or on the edge of.
pub fn Areas.touching(self, point: Point) -> List<(Size, Side)> {
  claim every (id, side) in result {
    id < @all.size and not @all[id].lacks(point) and (side == :inside) == @all[id].holds(point)
  }

  claim every id, area in @all {
    if true_side(area.shell, point) != :outside and not area.lacks(point) {
      any found in result { found.0 == id }
    }
  }

  claim every j in 0..result.size, i in 0..j { result[i].0 != result[j].0 }

  nearby = @tree.meeting(point.bounds())
  prove are_meeting(nearby, @all.map(area => area.shell.bounds), point.bounds())
  prove every id, area in @all {
    if not nearby.has(id) { true_side(area.shell, point) == :outside }
  } by {
    ring.is_outside_beyond_bounds(area.shell, point)
  }

  sides = nearby.map(id => (Size(id), @all[id].side_of(point)))
  sides.filter(((_, side)) => side != :outside)
}

// Only the sliver of an overlap is inside two areas at once, and it counts as their edge.
pub fn Areas.locate(self, point: Point) -> Place {
  // A point is given to an area only if it's inside the shell, outside all its holes, and in no
  // other area.
  claim if result is :inside(found) {
    found < @all.size and every id, area in @all { area.holds(point) == (id == found) }
  }

  // A point that one area holds, and that's clear of all the others, is given to that one.
  claim every id, area in @all {
    if area.holds(point) and (every i, other in @all { i == id or other.lacks(point) }) {
      result is :inside(found) and found == id
    }
  }

  claim if every area in @all { area.lacks(point) } { result == :nowhere }

  touched = @touching(point)
  prove if touched.size >= 2 {
    touched[0].0 != touched[1].0
      and not @all[touched[0].0].lacks(point)
      and not @all[touched[1].0].lacks(point)
  }

  match touched {
    [] => :nowhere
    [(id, :inside)] => :inside(id)
    else => :on_edge
  }
}
