// Closes the small gaps where a line ends just beside another line's point.
import ./drift { keeps_to_curve }
import ./fault { Gap, Obstacle, SegmentId }
import ./linework { Linework, is_partway }
import ./markers { Markers }
import ./nodes { Neighbours, Nodes, is_every_end_met, is_junction, is_within }
import ./plane { Length, Point }
import ./ring_proof { keeps_side }
import ./segment { Segment }

spec fn is_fair_move(from: Point, to: Point, anchors: [Point], tolerance: Int) -> Bool {
  (to.x - from.x) * (to.x - from.x) + (to.y - from.y) * (to.y - from.y) <= tolerance * tolerance
    and (to == from or not anchors.has(from))
}

spec fn is_harmless(given: Segment, moved: Segment, markers: [Point], tolerance: Length) -> Bool {
  opaque
  keeps_to_curve(given, moved, tolerance)
    and every marker in markers { keeps_side(given, moved, marker) }
}

pub data Joined { segments: List<Segment>, moves: Moves, gaps: List<Gap> }

// Returns the same segments, with the lines' ends moved onto other points within the tolerance.
// None of them is moved across a marker, and no two junctions are merged.
pub fn join(lines: Linework, tolerance: Length, markers: [Point] = []) -> Joined {
  claim result.segments.size == lines.segments.size
  claim every i, given in lines.segments { result.segments[i] == moved(given, result.moves) }
  claim every i, given in lines.segments {
    is_fair_move(given.start, result.segments[i].start, lines.anchors, tolerance)
      and is_fair_move(given.end, result.segments[i].end, lines.anchors, tolerance)
      and result.segments[i].through == given.through
      and is_harmless(given, result.segments[i], markers, tolerance)
  }

  // If every end meets another segment exactly, the tolerance changes nothing.
  claim if is_every_end_met(lines.segments) {
    result.segments == lines.segments and result.moves.is_empty() and result.gaps.is_empty()
  }

  drawn = Nodes(lines.segments)
  if drawn.lone_ends().is_empty() {
    return Joined { segments: lines.segments, moves: Moves(), gaps: [] }
  }

  targets = targets_among(drawn, Neighbours(drawn, tolerance))
  Plan { moves, gaps } = plan_moves(lines, targets, Markers(markers), tolerance)
  Joined { segments: lines.segments.map(segment => moved(segment, moves)), moves, gaps }
}

// A point partway along any line stays where it is, even if another line ends there.
pub proof fn only_ends_move(lines: [List<Segment>], tolerance: Length, markers: [Point]) {
  claim if Linework.new(lines) returns standard
      and join(standard, tolerance, markers) returns joined {
    every line in lines, i in 0..joined.segments.size {
      given = standard.segments[i]
      (joined.segments[i].start == given.start or not is_partway(line, given.start))
        and (joined.segments[i].end == given.end or not is_partway(line, given.end))
    }
  }
}

// Where each end that was joined has gone.
pub type Moves = Map<Point, Point>

data Plan { moves: Moves, gaps: List<Gap> }

pub fn moved(segment: Segment, moves: Moves) -> Segment {
  Segment {
    start: moves.get(segment.start) else segment.start,
    end: moves.get(segment.end) else segment.end,
    through: segment.through,
  }
}

// The segment after `moves`, and some more.
fn moved_also(segment: Segment, moves: Moves, from: [Point], to: Point) -> Segment {
  var trial = moved(segment, moves)
  if from.has(segment.start) { trial.start = to }
  if from.has(segment.end) { trial.end = to }
  trial
}

// The points that each end may be merged with.
type Targets = Map<Point, List<Point>>

// A gap has a lone end on at least one side. Two junctions are taken as they're drawn, since they
// may be the sides of a neck.
fn targets_among(drawn: Nodes, neighbours: Neighbours) -> Targets {
  var targets = Targets()
  for point in drawn.lone_ends() {
    for other in neighbours.of(point) {
      targets.get_or_insert(point, []).push(other)
      if not drawn.is_lone(other) { targets.get_or_insert(other, []).push(point) }
    }
  }

  targets
}

fn plan_moves(lines: Linework, targets: Targets, markers: Markers, tolerance: Length) -> Plan {
  claim every from, to in result.moves { is_fair_move(from, to, lines.anchors, tolerance) }
  claim every given in lines.segments {
    is_harmless(given, moved(given, result.moves), markers.points, tolerance)
  }

  ends = ends_of(lines, targets, tolerance)
  var planner = Planner { lines, markers, tolerance, ends, moves: Moves() }
  gaps = planner.bring_other_points(planner.take_turns())
  Plan { moves: take planner.moves, gaps }
}

type Planner {
  lines: read Linework,
  markers: read Markers,
  tolerance: Length,
  ends: Ends,
  moves: Moves,
}
  claim are_ends_of(@ends, @lines, @tolerance)
  claim every from, to in @moves { is_fair_move(from, to, @lines.anchors, @tolerance) }
  claim every given in @lines.segments {
    is_harmless(given, moved(given, @moves), @markers.points, @tolerance)
  }

// An anchor is fixed. Each end in turn either moves to the nearest fixed point, or becomes one, so
// a row of ends can't drag each other past the tolerance. Returns the gaps of those held back.
fn Planner.take_turns(edit self) -> List<Gap> {
  var unfixed = Set.of(@ends.keys()), gaps = List<Gap>()

  // The lone ends that a junction has come to. Another one would be merged with it there.
  var taken = Set<Point>()
  for point in @in_turn() {
    is_lone = not @has_junction([point])
    nearest =
      @ends[point].targets.first_where(to => not unfixed.has(to) and (is_lone or not taken.has(to)))
    if nearest is some(target) {
      if @held_back([point], target) is some(gap) {
        gaps.push(gap)
      } else {
        @move([point], target)
        if not is_lone { taken.add(target) }
        continue
      }
    }

    unfixed.swap_remove(point)
  }

  gaps
}

// The ends that are held back go first, so that other ends come to them. Then come those where
// most segments meet, so that a stray end comes to them.
fn Planner.in_turn(self) -> List<Point> {
  @ends.keys().sorted_by(point => {
    is_free = @ends[point].targets.all(to => @held_back([point], to) is none)
    (is_free, -@ends[point].segments.size, point)
  })
}

// Closes each gap that it can by bringing the other point, and returns the rest. Closing one may
// free the point that another is waiting for.
fn Planner.bring_other_points(edit self, take gaps: List<Gap>) -> List<Gap> {
  var held = Set.of(gaps.map(gap => gap.end))
  loop {
    for gap in gaps {
      if @bring(@moves.get(gap.target) else gap.target, gap.end, held) { held.swap_remove(gap.end) }
    }

    if held.size == gaps.size { return gaps }
    gaps.retain(gap => held.has(gap.end))
  }
}

// Moves a fixed point to an end that's held back, along with all that has joined it, if that's
// allowed. Returns whether they're now together.
fn Planner.bring(edit self, point: Point, end: Point, held: Set<Point>) -> Bool {
  if point == end { return true }
  if held.has(point) or not @ends.has(point) { return false }

  group = @gathered_at(point)
  if not group.all(member => @ends[member].targets.has(end))
      or (@has_junction(group) and @has_junction(@gathered_at(end)))
      or @held_back(group, end) is not none {
    return false
  }

  @move(group, end)
  true
}

// An end that has stayed put, and those that have joined it.
fn Planner.gathered_at(self, end: Point) -> List<Point> {
  [end] + @ends[end].targets.filter(other => @moves.get(other) == end)
}

fn Planner.has_junction(self, group: [Point]) -> Bool {
  group.any(point => is_junction(@ends[point].segments, @lines.segments))
}

// The gap that has to stay, if these ends can't all go to the target.
fn Planner.held_back(self, group: [Point], target: Point) -> Gap? {
  claim if result is none {
    every end in group { @is_free(end, group, target) }
  }

  for end in group {
    if @gap_at(end, group, target) is some(gap) { return gap }
  }

  none
}

fn Planner.gap_at(self, end: Point, group: [Point], target: Point) -> Gap? {
  claim if result is none { @is_free(end, group, target) }

  (ids, segments) = (@ends[end].segments, @lines.segments)
  for at, id in ids {
    invariant every done in ids[..at] {
      0 <= done < segments.size
        and is_harmless(
          segments[done],
          moved_also(segments[done], @moves, group, target),
          @markers.points,
          @tolerance,
        )
    }

    trial = moved_also(segments[id], @moves, group, target)
    if obstacle_to(segments[id], trial, @markers, @tolerance) is some(obstacle) {
      return Gap { segment: id, end, target, obstacle }
    }
  }

  none
}

spec fn Planner.is_free(self, end: Point, group: [Point], target: Point) -> Bool {
  every given in @lines.segments {
    if given.has_end(end) {
      is_harmless(given, moved_also(given, @moves, group, target), @markers.points, @tolerance)
    }
  }
}

fn Planner.move(edit self, group: [Point], target: Point) {
  proved require every point in group {
    @ends.get(point)?.targets.has(target) == true and @is_free(point, group, target)
  }

  add_moves(edit @moves, group, target)
}

fn add_moves(edit moves: Moves, from: [Point], to: Point) {
  claim every point: Point {
    moves.get(point) == if from.has(point) { some(to) } else { (old moves).get(point) }
  }

  for point in from { moves[point] = to }
}

// A line's end that has other points within the tolerance.
data End {
  targets: List<Point>,       // those of them that it may be merged with, with the nearest first
  segments: List<SegmentId>,  // those that end here
}

type Ends = Map<Point, End>

fn obstacle_to(given: Segment, moved: Segment, markers: Markers, tolerance: Length) -> Obstacle? {
  claim (result is none) == is_harmless(given, moved, markers.points, tolerance)

  if not keeps_to_curve(given, moved, tolerance) { return :drift }

  :marker(try markers.crossed(given, moved))
}

spec fn are_ends_of(ends: Ends, lines: Linework, tolerance: Length) -> Bool {
  every point, end in ends {
    not lines.anchors.has(point)
      and (every target in end.targets { is_within(point, target, tolerance) })
      and has_all_segments(end, point, lines.segments)
  }
}

spec fn has_all_segments(end: End, point: Point, segments: [Segment]) -> Bool {
  every id, segment in segments {
    if segment.has_end(point) { end.segments.has(id) }
  }
}

// Those of the points that may move.
fn ends_of(lines: Linework, targets: Targets, tolerance: Length) -> Ends {
  claim are_ends_of(result, lines, tolerance)

  anchors = Set.of(lines.anchors)
  var ends = Ends()
  for point, others in targets {
    if anchors.has(point) { continue }
    nearest_first = others
      .sorted_by(target => (plane.squared_distance(point, target), target))
      .filter(target => is_within(point, target, tolerance))
    ends[point] = End { targets: nearest_first, segments: [] }
  }

  for id, segment in lines.segments {
    invariant every point, end in ends {
      not anchors.has(point)
        and (every target in end.targets { is_within(point, target, tolerance) })
        and has_all_segments(end, point, lines.segments[..id])
    }

    if edit ends.get(segment.start) is some(end) { end.segments.push(id) }
    if edit ends.get(segment.end) is some(end) { end.segments.push(id) }
  }

  ends
}
