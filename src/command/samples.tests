// Tables and lines that several of the command's tests use.
import random
import /src/deliveries { box }
import /src/geometry/boards { Board }
import /src/geometry/plane { Point, metre }
import /src/geometry/segment { Segment }
import /src/geometry/shapes { nudged }

pub const line_form = "WITH (STRAIGHTS, ARCS) VERTEX COORD2 0 0 9 9 WITHOUT OVERLAPS > 0.050"
pub const rights_table: Text = "TABLE R = Nummer: TEXT*12; G: SURFACE {line_form}; NO IDENT END R;"

// Survey perimeters, parcels and rights.
pub const cadastre_tables: Text = """
  TABLE N = Name: TEXT*12; Perimeter: OPTIONAL SURFACE {line_form}; NO IDENT END N;
  TABLE P = Nummer: TEXT*12; G: AREA {line_form}; NO IDENT END P;
  TABLE R =
    Von: -> N;
    G: SURFACE {line_form} LINEATTR = Art: OPTIONAL (streitig, unvollstaendig); END;
    Nummer: TEXT*12;
  NO IDENT END R;
  """

// Parcels and rights whose lines may be disputed or incomplete.
pub const with_kinds: Text = "{line_form} LINEATTR = Art: OPTIONAL (streitig, unvollstaendig); END"
pub const marked_parcels: Text = "TABLE P = Nummer: TEXT*12; G: AREA {with_kinds}; NO IDENT END P;"

pub const marked_rights: Text =
  "TABLE R = Umriss: SURFACE {with_kinds}; Nummer: TEXT*12; NO IDENT END R;"

pub const field: Text = box(0, 0, 30, 30)
pub const pond: Text = box(10, 10, 20, 20)

// A record's point, and the region that the model says it's in.
pub data Drawn { point: Point?, region: Int? = none }

// Most regions get one point, and the others none or several. Some records have a point in no area,
// on a boundary, or none at all.
pub fn random_records(board: Board, edit rng: random.Rng) -> List<Drawn> {
  var records = List<Drawn>()
  for region, cells in board.regions() {
    count = if rng.chance(0.7) { 1 } else { rng.below(4) }
    for _ in 0..count {
      place = rng.choice(cells.keys()) else panic("a region has cells")
      records.push(Drawn { point: board.centre(place), region })
    }
  }

  if rng.chance(0.2) { records.push(Drawn { point: none }) }
  if rng.chance(0.2) { records.push(Drawn { point: board.centre((-1, 2)) }) }
  if rng.chance(0.2) and rng.choice(board.lines().filter_map(line => line.through)) is some(point) {
    records.push(Drawn { point })
  }

  rng.shuffle(edit records)
  records
}

// Two arcs that stay within a few millimetres of a straight, and often make a sliver with it.
fn wavy_copy(start: Point, end: Point, edit rng: random.Rng) -> List<Segment> {
  inner = List.filled_by(3, i => {
    point = nudged(start, (end.x - start.x) / 4 * (i + 1), (end.y - start.y) / 4 * (i + 1))
    nudged(point, rng.between(-3, 3) * metre / 1000, rng.between(-3, 3) * metre / 1000)
  })

  [
    Segment { start, through: inner[0], end: inner[1] },
    Segment { start: inner[1], through: inner[2], end },
  ]
}

// Leaves a segment out, repeats one exactly or roughly, or adds a bad arc, an arc that swings
// easily or any straight.
pub fn damage(edit segments: List<Segment>, board: Board, edit rng: random.Rng) {
  if segments.is_empty() { return }
  at = rng.below(segments.size)
  Segment { start, end, .. } = segments[at]
  inland = board.centre((rng.below(6), rng.below(6)))
  match rng.below(6) {
    0 => _ = segments.remove(at)
    1 => segments.push(segments[at])
    2 => segments.push(Segment { start, through: inland, end: start })
    3 => segments[at].through = nudged(start, (end.x - start.x) / 1000, (end.y - start.y) / 1000)
    4 => segments.append(wavy_copy(start, end, edit rng))
    else => segments.push(Segment { start, end: inland })
  }
}
