// Gives areas to the records whose reference points they hold, and words what's wrong.
import ./geometry/areas { Area }
import ./geometry/assembly
import ./geometry/fault { Fault }
import ./geometry/linework { Linework, undirected }
import ./geometry/ownership
import ./geometry/plane { Length, Point }
import ./geometry/segment { Segment }
import ./interlis/transfer { Line }
import ./numbers { point_text }
import ./remark { Remark }

// A record's reference point.
pub data Claimant { id: Text, line: Int, point: Point }

pub data Matching {
  parcels: Map<Text, Area>,  // by the record's id
  problems: List<Remark>,
}

pub fn match_areas(
  boundaries: [Line],
  claimants: [Claimant],
  tolerance: Length,
  max_overlap: Length,
) -> Matching {
  lines = linework_of(boundaries)
  line_numbers = first_lines(lines, boundaries)
  built = assembly.assemble(lines, tolerance, max_overlap) catch tangle {
    message =
      "overlapping arcs near this segment turn an area inside out, so no area of its table is built"
    return Matching {
      parcels: Map(),
      problems: [Remark { line: line_numbers[tangle.near], message }],
    }
  }

  var matching = Matching {
    parcels: Map(),
    problems: built.faults.map(fault => describe(fault, line_numbers)),
  }

  places = claimants.map(claimant => built.areas.locate(claimant.point))
  for at, place in places {
    match place {
      :inside(_) => {}
      :on_edge => matching.problems.push(claimants[at].remark("is on a boundary"))
      :nowhere => matching.problems.push(claimants[at].remark("is in no closed area"))
    }
  }

  for id, verdict in ownership.judge(places, built.areas.all.size) {
    area = built.areas.all[id]
    match verdict {
      :owned(owner) if built.doubtful.has(id) => matching.problems.push(
        claimants[owner].remark(
          "is in an area that a faulty boundary reaches, so its parcel is left out"
        )
      )
      :owned(owner) => matching.parcels[claimants[owner].id] = area
      :unclaimed => matching.problems.push(Remark {
        line: line_numbers[area.landmark],
        message: "{area_text(area)} has no reference point",
      })
      :contested(rivals) => matching.problems.push(contest(area, rivals.map(at => claimants[at])))
    }
  }

  matching
}

fn linework_of(boundaries: [Line]) -> Linework {
  Linework(boundaries.map(boundary => boundary.map(piece => piece.segment)))
}

// For each segment of the linework, the first line of the file that gives it.
fn first_lines(lines: Linework, boundaries: [Line]) -> List<Int> {
  var firsts = Map<Segment, Int>()
  for boundary in boundaries {
    for piece in boundary {
      _ = firsts.get_or_insert(undirected(piece.segment), piece.line)
    }
  }

  lines.segments.map(segment => firsts.get(segment) else panic("each segment came from a piece"))
}

fn describe(fault: Fault, line_numbers: [Int]) -> Remark {
  (id, message) = match fault {
    :bad_arc(id) => (id, "this arc's three points make no circle, or one that's out of range")
    :crossing(id, other, point) => (
      id,
      "this segment runs into the one on line {line_numbers[other]} near ({millimetres(point)})",
    )
    :loose_end(id, point) =>
      (id, "this boundary ends at ({point_text(point)}) without meeting another")
    :bridge(id) => (id, "this boundary has the same area on both sides")
    :unjoined(id, end, target) => (
      id,
      "this arc's end at ({point_text(end)}) isn't joined to ({point_text(target)}),"
        + " since that would move its curve by more than the tolerance",
    )
  }

  Remark { line: line_numbers[id], message }
}

fn millimetres(point: Point) -> Text { point_text(point.rounded(plane.metre / 1000)) }

fn Claimant.remark(self, what: Str) -> Remark {
  Remark {
    line: @line,
    message: "the reference point of record {@id} at ({point_text(@point)}) {what}",
  }
}

fn contest(area: Area, rivals: [Claimant]) -> Remark {
  names = rivals.map(rival => "record {rival.id} (line {rival.line})").join(", ")
  Remark {
    line: rivals[0].line,
    message: "{area_text(area)} has {rivals.size} reference points: {names}",
  }
}

fn area_text(area: Area) -> Text {
  "the area of {numbers.square_metres(area.size())} m² with a corner at ({point_text(area.shell.segments[0].start)})"
}
