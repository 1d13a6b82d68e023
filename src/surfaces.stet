// Gives each record the surface that its own lines make, and words what's wrong.
import ./geometry/areas { Area }
import ./geometry/assembly
import ./geometry/plane { Length }
import ./geometry/polygon { Flaw }
import ./interlis/kinds { Attribute }
import ./interlis/transfer { Line, Records, SurfaceLine }
import ./matching { Matching, describe, first_lines, linework_of }
import ./remark { Remark }

pub fn match_surfaces(
  lines: [SurfaceLine],
  records: Records,
  attribute: Attribute,
  tolerance: Length,
  max_overlap: Length,
) -> Matching {
  var parcels = Map<Text, Area>(), problems = ownerless_lines(lines, records)
  by_owner = lines.group_by(it => it.owner)
  for id, record in records {
    own = by_owner.get(some(id)) else []
    if own.is_empty() and attribute.is_optional { continue }
    match surface_of(pieces_of(own), tolerance, max_overlap) {
      :sound(area) => parcels[id] = area
      :left_out(reason, faults) => {
        message = "record {id} has no surface for {attribute.name}, since {reason}"
        problems.push(Remark { line: record.line, message })
        problems.extend(faults)
      }
    }
  }

  Matching { parcels, problems }
}

fn pieces_of(lines: [SurfaceLine]) -> List<Line> { lines.map(it => it.pieces) }

fn ownerless_lines(lines: [SurfaceLine], records: Records) -> List<Remark> {
  var problems = List<Remark>()
  for given in lines {
    message: Text = match given.owner {
      some(id) if records.has(id) => continue
      some(id) => "this line belongs to record {id}, which isn't there"
      none => "this line's record is undefined"
    }

    problems.push(Remark { line: given.line, message })
  }

  problems
}

type Outcome = sound(Area) | left_out(reason: Text, faults: List<Remark>)

// What one record's lines make.
fn surface_of(own: [Line], tolerance: Length, max_overlap: Length) -> Outcome {
  if own.is_empty() { return :left_out("it has no lines", []) }

  lines = linework_of(own)
  built = assembly.assemble(lines, tolerance, max_overlap)
  if not built.faults.is_empty() {
    line_numbers = first_lines(lines, own)
    return :left_out(
      "its lines are faulty",
      built.faults.map(fault => describe(fault, line_numbers)),
    )
  }

  area = polygon.sole_polygon(built.areas.all) catch flaw { return :left_out(flaw_text(flaw), []) }
  :sound(area)
}

fn flaw_text(flaw: Flaw) -> Text {
  match flaw {
    :empty => "its lines enclose nothing"
    :divided => "its lines cut the surface, or a hole, into parts"
    :outer_rings(count) => "its lines make {count} outer rings"
    :ring_in_hole => "its lines make a ring inside a hole"
  }
}
