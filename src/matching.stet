// Gives areas to the records whose reference points they hold, and words what's wrong.
import ./boundaries { describe, first_lines, linework_of, segments_of }
import ./findings { Findings, Shape }
import ./geometry/areas { Area, Areas, Place }
import ./geometry/assembly { Assembly }
import ./geometry/linework
import ./geometry/ownership { Verdict }
import ./geometry/plane { Length, Point }
import ./interlis/transfer { Line }
import ./line_attributes { Stretches, are_shown }
import ./numbers { point_text }
import ./remark { Remark }

// A record's reference point.
pub data Claimant { id: Text, line: Int, point: Point }

spec fn is_in(claimant: Claimant, areas: Areas, area: Int) -> Bool {
  opaque
  areas.locate(claimant.point) is :inside(found) and found == area
}

// Whether this claimant's point is in the area, and nobody else's is.
spec fn is_alone_in(claimants: [Claimant], at: Int, areas: Areas, area: Int) -> Bool {
  every i, claimant in claimants { is_in(claimant, areas, area) == (i == at) }
}

// Each parcel is an area that no fault reaches, and that holds its record's point and no other.
spec fn has_no_guess(parcels: Map<Text, Shape>, built: Assembly, claimants: [Claimant]) -> Bool {
  every id, parcel in parcels {
    any at in 0..claimants.size, area in 0..built.areas.all.size {
      claimants[at].id == id
        and identical(parcel.area, built.areas.all[area])
        and is_alone_in(claimants, at, built.areas, area)
        and not built.doubtful.has(area)
        and built.areas.all[area].holds(claimants[at].point)
    }
  }
}

// Whether a problem is on the record's line, or names that line.
pub spec fn is_reported(line: Int, problems: [Remark]) -> Bool {
  any problem in problems {
    problem.line == line or problem.message.contains(citation(line))
  }
}

spec fn has_every_record(matched: Findings, claimants: [Claimant]) -> Bool {
  every claimant in claimants {
    matched.shapes.has(claimant.id) or is_reported(claimant.line, matched.problems)
  }
}

// An area with one point and no fault becomes a parcel. Any other is reported, by the line of each
// record that has its point there, or if there's none, by the line of one of its segments.
spec fn has_every_area(
  matched: Findings,
  built: Assembly,
  claimants: [Claimant],
  line_numbers: [Int],
) -> Bool {
  every area in 0..built.areas.all.size {
    (every at, claimant in claimants {
      if is_in(claimant, built.areas, area) {
        if is_alone_in(claimants, at, built.areas, area) and not built.doubtful.has(area) {
          matched.shapes.has(claimant.id)
        } else {
          is_reported(claimant.line, matched.problems)
        }
      }
    })
      and ((any claimant in claimants { is_in(claimant, built.areas, area) })
        or any problem in matched.problems {
          line_numbers.get(built.areas.all[area].landmark) == problem.line
        })
  }
}

spec fn is_settled(
  matched: Findings,
  built: Assembly,
  claimants: [Claimant],
  line_numbers: [Int],
) -> Bool {
  has_no_guess(matched.shapes, built, claimants)
    and has_every_record(matched, claimants)
    and has_every_area(matched, built, claimants, line_numbers)
    and every fault in built.faults { matched.problems.has(describe(fault, line_numbers)) }
}

spec fn have_same_areas(a: Map<Text, Shape>, b: Map<Text, Shape>) -> Bool {
  a.keys() == b.keys() and every id, shape in a {
    b.get(id) is some(other) and identical(shape.area, other.area)
  }
}

pub fn match_areas(
  boundaries: [Line],
  claimants: [Claimant],
  tolerance: Length,
  max_overlap: Length,
  shown: [Text] = [],
) -> Findings {
  spec markers = points_of(claimants)
  claim if assembly.assemble(
    linework_of(boundaries),
    tolerance,
    max_overlap,
    markers,
  ) returns built {
    is_settled(result, built, claimants, first_lines(linework_of(boundaries), boundaries))
  }

  // Line attributes have no say in the parcels, and each parcel shows those of its own borders.
  claim if assembly.assemble(
    linework_of(boundaries),
    tolerance,
    max_overlap,
    markers,
  ) returns built {
    have_same_areas(
      result.shapes,
      owned_areas(
        built,
        ownership.judge(places_of(claimants, built.areas), built.areas.all.size),
        claimants,
      ),
    )
      and every _, shape in result.shapes {
        are_shown(shape.line_properties, shape.area, shown, boundaries, built.moves)
      }
  }

  claim linework_of(boundaries) returns _
  claim assembly.assemble(linework_of(boundaries), tolerance, max_overlap, markers) returns _
  claim has_every_record(result, claimants)
  claim every id, _ in result.shapes {
    any claimant in claimants { claimant.id == id }
  }

  lines = linework_of(boundaries)
  line_numbers = first_lines(lines, boundaries)
  built = assembly.assemble(lines, tolerance, max_overlap, points_of(claimants))
  var matched = settle(built, claimants, line_numbers)
  spec bare = matched.shapes
  stretches = Stretches(boundaries, built.moves, shown)
  for _, edit shape in matched.shapes {
    invariant have_same_areas(matched.shapes, bare)

    shape.line_properties = stretches.properties_of(shape.area, edit matched.problems)
  }

  matched
}

// Shuffling or reversing the lines of a file changes no parcel, even if they have gaps or faults.
// Nor do the lines' values, or which of them are shown.
pub proof fn order_and_direction_change_no_parcel(
  a: [Line],
  b: [Line],
  claimants: [Claimant],
  tolerance: Length,
  max_overlap: Length,
  shown_of_a: [Text],
  shown_of_b: [Text],
) {
  require linework.all_among(segments_of(a), segments_of(b)),
    linework.all_among(segments_of(b), segments_of(a))
  claim if match_areas(a, claimants, tolerance, max_overlap, shown_of_a) returns one
      and match_areas(b, claimants, tolerance, max_overlap, shown_of_b) returns other {
    have_same_areas(one.shapes, other.shapes)
  }

  linework.order_and_direction_are_forgotten(segments_of(a), segments_of(b))
}

fn points_of(claimants: [Claimant]) -> List<Point> { claimants.map(claimant => claimant.point) }

fn places_of(claimants: [Claimant], areas: Areas) -> List<Place> {
  claimants.map(claimant => areas.locate(claimant.point))
}

fn settle(built: Assembly, claimants: [Claimant], line_numbers: [Int]) -> Findings {
  claim is_settled(result, built, claimants, line_numbers)

  // The line numbers have no say in the parcels.
  claim identical(
    result.shapes,
    owned_areas(
      built,
      ownership.judge(places_of(claimants, built.areas), built.areas.all.size),
      claimants,
    ),
  )

  places = places_of(claimants, built.areas)
  verdicts = ownership.judge(places, built.areas.all.size)
  matched = Findings {
    shapes: owned_areas(built, verdicts, claimants),
    problems: built.faults.map(fault => describe(fault, line_numbers))
      + stray_points(places, claimants)
      + unowned_areas(built, verdicts, claimants, line_numbers),
  }

  spec problems = matched.problems

  prove every area, verdict in verdicts {
    is_explained(
      problems,
      verdict,
      built.doubtful.has(area),
      claimants,
      line_numbers.get(built.areas.all[area].landmark),
    )
  }

  prove every at, place in places {
    place is :inside(_) or is_reported(claimants[at].line, problems)
  }

  prove every at, claimant in claimants, area in 0..verdicts.size {
    is_in(claimant, built.areas, area) == (places[at] is :inside(found) and found == area)
  }

  prove every area, verdict in verdicts {
    if verdict is :contested(rivals) {
      rivals.size >= 2
        and rivals[0] < rivals[1] < claimants.size
        and is_in(claimants[rivals[0]], built.areas, area)
        and is_in(claimants[rivals[1]], built.areas, area)
    }
  }

  // A point in an area is either its only one, or among its rivals.
  prove every at, claimant in claimants, area in 0..verdicts.size {
    if is_in(claimant, built.areas, area) {
      (verdicts[area] is :owned(owner)
          and owner == at
          and is_alone_in(claimants, at, built.areas, area))
        or (verdicts[area] is :contested(rivals)
          and rivals.has(at)
          and not is_alone_in(claimants, at, built.areas, area))
    }
  }

  prove has_every_area(matched, built, claimants, line_numbers)
  prove has_every_record(matched, claimants)
  matched
}

// This is given no line numbers of boundaries, so their order in the file can't affect it.
fn owned_areas(built: Assembly, verdicts: [Verdict], claimants: [Claimant]) -> Map<Text, Shape> {
  claim every id, parcel in result {
    any area in 0..verdicts.size {
      verdicts[area] is :owned(owner)
        and claimants.get(owner)?.id == id
        and area < built.areas.all.size
        and identical(parcel.area, built.areas.all[area])
        and not built.doubtful.has(area)
    }
  }

  claim every area, verdict in verdicts {
    if verdict is :owned(owner) and not built.doubtful.has(area) {
      owner < claimants.size and result.has(claimants[owner].id)
    }
  }

  var parcels = Map<Text, Shape>()
  for area, verdict in verdicts {
    if verdict is :owned(owner) and not built.doubtful.has(area) {
      parcels[claimants[owner].id] = Shape { area: built.areas.all[area] }
    }
  }

  parcels
}

fn stray_points(places: [Place], claimants: [Claimant]) -> List<Remark> {
  claim every at, place in places {
    place is :inside(_) or (at < claimants.size and is_reported(claimants[at].line, result))
  }

  var problems = List<Remark>()
  for at, place in places {
    match place {
      :inside(_) => {}
      :on_edge => problems.push(claimants[at].remark("is on a boundary"))
      :nowhere => problems.push(claimants[at].remark("is in no closed area"))
    }
  }

  problems
}

spec fn is_explained(
  problems: [Remark],
  verdict: Verdict,
  is_doubtful: Bool,
  claimants: [Claimant],
  landmark_line: Int?,
) -> Bool {
  match verdict {
    :owned(owner) =>
      not is_doubtful or (owner < claimants.size and is_reported(claimants[owner].line, problems))
    :unclaimed => any problem in problems { landmark_line == problem.line }
    :contested(rivals) => every at in rivals {
      at < claimants.size and is_reported(claimants[at].line, problems)
    }
  }
}

fn unowned_areas(
  built: Assembly,
  verdicts: [Verdict],
  claimants: [Claimant],
  line_numbers: [Int],
) -> List<Remark> {
  claim every id, verdict in verdicts {
    id < built.areas.all.size
      and is_explained(
        result,
        verdict,
        built.doubtful.has(id),
        claimants,
        line_numbers.get(built.areas.all[id].landmark),
      )
  }

  var problems = List<Remark>()
  for id, verdict in verdicts {
    area = built.areas.all[id]
    match verdict {
      :owned(owner) if built.doubtful.has(id) => problems.push(
        claimants[owner].remark(
          "is in an area that a faulty boundary reaches, so its parcel is left out"
        )
      )
      :owned(_) => {}
      :unclaimed => problems.push(Remark {
        line: line_numbers[area.landmark],
        message: "{area_text(area)} has no reference point",
      })
      :contested(rivals) => problems.push(contest(area, rivals.map(at => claimants[at])))
    }
  }

  problems
}

fn Claimant.remark(self, what: Str) -> Remark {
  Remark {
    line: @line,
    message: "the reference point of record {@id} at ({point_text(@point)}) {what}",
  }
}

fn contest(area: Area, rivals: [Claimant]) -> Remark {
  claim every rival in rivals { result.message.contains(citation(rival.line)) }

  var message = "{area_text(area)} has {rivals.size} reference points:"
  for at, rival in rivals {
    message.add("{if at == 0 { "" } else { "," }} record {rival.id} ")
    message.add(citation(rival.line))
  }

  Remark { line: rivals[0].line, message }
}

fn citation(line: Int) -> Text { "(line {line})" }

fn area_text(area: Area) -> Text {
  "the area of {numbers.square_metres(area.size())} m² with a corner at ({point_text(area.shell.segments[0].start)})"
}
