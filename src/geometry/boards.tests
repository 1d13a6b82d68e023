// A model of a map: a board of cells in three colours, with a boundary between cells that differ.
// Colour 0 is also the world outside. A flood fill says which cells make up one area.
import random
import ./plane { Point }
import ./segment { Segment }
import ./shapes { at }

const cells = 6
const cell = 80

pub type Cell = (Int, Int)

// Two neighbours, with the western or southern one first.
pub type Border = (Cell, Cell)

pub data Board {
  colours: Map<Cell, Int>,

  // Some borders bulge 10 m to the east or north, as arcs with a radius of 85 m. This says which of
  // the `stations` is each one's middle point.
  bulges: Map<Border, Int>,

  fences: Set<Border> = Set(),  // further borders, between cells of one colour
  tilt: (Int, Int),  // where a step east on the board leads on the map, which turns and scales it
}

// The whole points of such an arc, as metres along its chord and above it.
pub const stations = [(4, 2), (27, 9), (40, 10), (53, 9), (76, 2)]

pub fn random_board(edit rng: random.Rng) -> Board {
  tilt = if rng.chance(0.3) { (1, 0) } else { (rng.between(-3, 3), rng.between(1, 3)) }
  var board = Board { colours: Map(), bulges: Map(), tilt }
  usual = rng.below(3)
  for x in 0..cells {
    for y in 0..cells {
      board.colours[(x, y)] = if rng.chance(0.5) { usual } else { rng.below(3) }
    }
  }

  for border in board.borders() {
    if rng.chance(0.4) { board.bulges[border] = rng.between(1, 3) }
  }

  board
}

// Some of these divide an area. The others lead nowhere, or only from one ring to another.
pub fn Board.add_fences(edit self, edit rng: random.Rng) {
  share = 0.3 * rng.float()
  for (x, y), colour in copy @colours {
    for next in [(x + 1, y), (x, y + 1)] {
      if @colour(next) != colour or not rng.chance(share) { continue }
      @fences.add(((x, y), next))
      if rng.chance(0.4) { @bulges[((x, y), next)] = rng.between(1, 3) }
    }
  }
}

fn Board.colour(self, place: Cell) -> Int { @colours.get(place) else 0 }

// Whether there's a border between two neighbours.
fn Board.parts(self, a: Cell, b: Cell) -> Bool {
  @colour(a) != @colour(b) or @fences.has((a, b)) or @fences.has((b, a))
}

pub fn Board.borders(self) -> List<Border> {
  var pairs = List<Border>()
  for x in -1..cells {
    for y in -1..cells { pairs.extend([((x, y), (x + 1, y)), ((x, y), (x, y + 1))]) }
  }

  pairs.filter(((a, b)) => @parts(a, b))
}

pub fn Board.tilted(self, x: Int, y: Int) -> (Int, Int) {
  (x * @tilt.0 - y * @tilt.1, x * @tilt.1 + y * @tilt.0)
}

fn Board.on_map(self, x: Int, y: Int) -> Point {
  (east, north) = @tilted(x, y)
  at(2_600_000 + east, 1_200_000 + north)
}

pub fn Board.centre(self, place: Cell) -> Point {
  @on_map(place.0 * cell + 40, place.1 * cell + 40)
}

// The point that's so far along a border's chord, and so far into its second cell.
pub fn Board.beside(self, border: Border, station: (Int, Int)) -> Point {
  ((a, b), (along, above)) = (border, station)
  (x, y) = if a.0 == b.0 { (along, above) } else { (above, along) }
  @on_map(b.0 * cell + x, b.1 * cell + y)
}

pub fn Board.lines(self) -> List<Segment> {
  @borders().map(border => Segment {
    start: @beside(border, (0, 0)),
    through: @bulges.get(border).map(station => @beside(border, stations[station])),
    end: @beside(border, (cell, 0)),
  })
}

pub fn Board.flood(self, start: Cell) -> Set<Cell> {
  var reached = Set.of([start]), pending: List<Cell> = [start]
  while pending.pop() is some((x, y)) {
    for next in [(x + 1, y), (x - 1, y), (x, y + 1), (x, y - 1)] {
      if -1 <= next.0 <= cells
          and -1 <= next.1 <= cells
          and not @parts((x, y), next)
          and not reached.has(next) {
        reached.add(next)
        pending.push(next)
      }
    }
  }

  reached
}

// The cells of each area, which leaves out the world outside.
pub fn Board.regions(self) -> List<Set<Cell>> {
  var seen = @flood((-1, -1)), regions = List<Set<Cell>>()
  for place, _ in @colours {
    if seen.has(place) { continue }
    region = @flood(place)
    seen.add_all(region)
    regions.push(region)
  }

  regions
}

// In square metres on the map.
pub fn Board.size_of(self, region: Set<Cell>) -> F64 {
  bulge = 85.0 * 85.0 * (40.0 / 85.0).asin() - 40.0 * 75.0
  gained = @bulges.count((border, _) => region.has(border.0))
    - @bulges.count((border, _) => region.has(border.1))
  (F64(region.size * cell * cell) + F64(gained) * bulge)
    * F64(@tilt.0 * @tilt.0 + @tilt.1 * @tilt.1)
}

// One region of a random board by itself, which a few other cells or fences may spoil.
pub fn random_surface(edit rng: random.Rng) -> Board {
  var board = random_board(edit rng)
  region = board.flood((rng.below(cells), rng.below(cells)))
  for place, edit colour in board.colours {
    colour = if region.has(place) { 1 } else { 0 }
  }

  for _ in 0..rng.below(3) {
    board.colours[(rng.below(cells), rng.below(cells))] = rng.below(3)
  }

  borders = board.borders()
  board.bulges.retain((border, _) => borders.has(border))
  if rng.chance(0.1) { board.add_fences(edit rng) }

  board
}

// The region that's on just one side of every border.
pub fn Board.sole_region(self) -> Set<Cell>? {
  borders = @borders()
  @regions().first_where(region => borders.all(((a, b)) => region.has(a) != region.has(b)))
}
