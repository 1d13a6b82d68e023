// Gives each record the surface that its own lines make, and words what's wrong.
import ./boundaries { describe, first_lines, linework_of, segments_of }
import ./findings { Findings, Shape }
import ./geometry/areas { Area }
import ./geometry/assembly
import ./geometry/joining/moves { Moves }
import ./geometry/linework { all_among }
import ./geometry/plane { Length }
import ./geometry/polygon { Flaw }
import ./interlis/kinds { Attribute }
import ./interlis/model { line_table_name }
import ./interlis/transfer { Basket, Line, Records, SurfaceLine }
import ./layers { Layer }
import ./line_attributes { Stretches, are_shown }
import ./remark { Remark }

// The lines that name this record.
spec fn lines_of(id: Text, lines: [SurfaceLine]) -> [SurfaceLine] {
  lines.filter(it => it.owner == some(id))
}

spec fn has_line(problems: [Remark], line: Int) -> Bool {
  any problem in problems { problem.line == line }
}

// Whether the record has this surface, or else has none and is reported along with these faults.
spec fn has_outcome(matched: Findings, id: Text, line: Int, outcome: Outcome) -> Bool {
  match outcome {
    :sound(area, _) => matched.shapes.get(id) is some(kept) and identical(kept.area, area)
    :left_out(_, faults) => not matched.shapes.has(id)
      and has_line(matched.problems, line)
      and every fault in faults { matched.problems.has(fault) }
  }
}

spec fn is_settled(
  matched: Findings,
  id: Text,
  line: Int,
  own: [SurfaceLine],
  attribute: Attribute,
  tolerance: Length,
  max_overlap: Length,
) -> Bool {
  if own.is_empty() and attribute.is_optional { return not matched.shapes.has(id) }

  surface_of(boundaries_of(own), tolerance, max_overlap) returns _
    and has_outcome(matched, id, line, surface_of(boundaries_of(own), tolerance, max_overlap))
}

spec fn shows_own_values(
  shape: Shape,
  shown: [Text],
  own: [SurfaceLine],
  tolerance: Length,
  max_overlap: Length,
) -> Bool {
  surface_of(boundaries_of(own), tolerance, max_overlap) returns _
    and surface_of(boundaries_of(own), tolerance, max_overlap) is :sound(_, moves)
    and are_shown(shape.line_properties, shape.area, shown, boundaries_of(own), moves)
}

pub fn match_surface_layer(basket: Basket, layer: Layer, tolerance: Length) -> Findings {
  spec declared = layer.owner.attributes[layer.column]
  claim identical(
    result,
    match_surfaces(
      basket.surface_lines.get(line_table_name(layer.owner, declared)) else [],
      basket.records.get(layer.owner.name) else Records(),
      declared,
      tolerance,
      layer.lines.max_overlap,
      layer.shown,
    ),
  )

  attribute = layer.owner.attributes[layer.column]
  records = basket.records.get(layer.owner.name) else Records()
  lines = basket.surface_lines.get(line_table_name(layer.owner, attribute)) else []
  match_surfaces(lines, records, attribute, tolerance, layer.lines.max_overlap, layer.shown)
}

fn match_surfaces(
  lines: [SurfaceLine],
  records: Records,
  attribute: Attribute,
  tolerance: Length,
  max_overlap: Length,
  shown: [Text] = [],
) -> Findings {
  // A record gets what all of its own lines make, and no other line has a say.
  claim every id, record in records {
    is_settled(result, id, record.line, lines_of(id, lines), attribute, tolerance, max_overlap)
  }

  // A surface shows the values of its own lines.
  claim every id, shape in result.shapes {
    shows_own_values(shape, shown, lines_of(id, lines), tolerance, max_overlap)
  }

  // No record or line goes missing in silence, and no surface is made up.
  claim every id, record in records {
    if not attribute.is_optional or (any given in lines { given.owner == some(id) }) {
      result.shapes.has(id) or has_line(result.problems, record.line)
    }
  }

  claim every given in lines {
    (given.owner is some(id) and records.has(id)) or has_line(result.problems, given.line)
  }

  claim every id, _ in result.shapes { records.has(id) }

  var matched = Findings { shapes: Map(), problems: ownerless_lines(lines, records) }
  by_owner = lines.group_by(it => it.owner)
  for id, record in records {
    invariant every key, _ in matched.shapes { records.has(key) and not _rest.has(key) }
    invariant every key, done in records {
      _rest.has(key)
        or is_settled(
          matched,
          key,
          done.line,
          lines_of(key, lines),
          attribute,
          tolerance,
          max_overlap,
        )
    }

    invariant every key, done in matched.shapes {
      shows_own_values(done, shown, lines_of(key, lines), tolerance, max_overlap)
    }

    own = by_owner.get(some(id)) else []
    prove identical(own, lines_of(id, lines))
    if own.is_empty() and attribute.is_optional { continue }
    boundaries = boundaries_of(own)
    match surface_of(boundaries, tolerance, max_overlap) {
      :sound(area, moves) => {
        stretches = Stretches(boundaries, moves, shown)
        line_properties = stretches.properties_of(area, edit matched.problems)
        matched.shapes[id] = Shape { area, line_properties }
      }
      :left_out(reason, faults) => {
        message = "record {id} has no surface for {attribute.name}, since {reason}"
        matched.problems.push(Remark { line: record.line, message })
        matched.problems.extend(faults)
      }
    }
  }

  matched
}

fn boundaries_of(lines: [SurfaceLine]) -> List<Line> { lines.map(it => it.boundary) }

fn ownerless_lines(lines: [SurfaceLine], records: Records) -> List<Remark> {
  claim every given in lines {
    (given.owner is some(id) and records.has(id)) or has_line(result, given.line)
  }

  var problems = List<Remark>()
  for given in lines {
    message: Text = match given.owner {
      some(id) if records.has(id) => continue
      some(id) => "this line belongs to record {id}, which isn't there"
      none => "this line's record is undefined"
    }

    problems.push(Remark { line: given.line, message })
  }

  problems
}

type Outcome = sound(Area, Moves) | left_out(reason: Text, faults: List<Remark>)

// What one record's lines make.
fn surface_of(own: [Line], tolerance: Length, max_overlap: Length) -> Outcome {
  // Lines with a fault make no surface, and each fault is passed on.
  claim if not own.is_empty()
      and assembly.assemble(linework_of(own), tolerance, max_overlap) returns assembled {
    every fault in assembled.faults {
      result is :left_out(_, faults)
        and faults.has(describe(fault, first_lines(linework_of(own), own)))
    }
  }

  claim if result is :sound(_, moves)
      and assembly.assemble(linework_of(own), tolerance, max_overlap) returns assembled {
    identical(moves, assembled.moves)
  }

  if own.is_empty() { return :left_out("it has no lines", []) }

  lines = linework_of(own)
  built = assembly.assemble(lines, tolerance, max_overlap)
  if not built.faults.is_empty() {
    line_numbers = first_lines(lines, own)
    return :left_out(
      "its lines are faulty",
      built.faults.map(fault => describe(fault, line_numbers)),
    )
  }

  area = polygon.sole_polygon(built.areas.all) catch flaw { return :left_out(flaw_text(flaw), []) }
  :sound(area, built.moves)
}

// Shuffling or reversing a record's lines neither changes its surface, nor costs it one.
pub proof fn order_and_direction_change_no_outcome(
  a: [Line],
  b: [Line],
  tolerance: Length,
  max_overlap: Length,
) {
  require all_among(segments_of(a), segments_of(b)), all_among(segments_of(b), segments_of(a))
  claim if surface_of(a, tolerance, max_overlap) returns one
      and surface_of(b, tolerance, max_overlap) returns other
      and one is :sound(area, _) {
    other is :sound(same, _) and identical(area, same)
  }

  linework.order_and_direction_are_forgotten(segments_of(a), segments_of(b))
}

fn flaw_text(flaw: Flaw) -> Text {
  match flaw {
    :empty => "its lines enclose nothing"
    :divided => "its lines cut the surface, or a hole, into parts"
    :outer_rings(count) => "its lines make {count} outer rings"
    :ring_in_hole => "its lines make a ring inside a hole"
  }
}
