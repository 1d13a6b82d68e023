// Decides which ends move, and where to, once it's known which points they may be merged with.
import ../fault { Gap, SegmentId }
import ../linework { Linework }
import ../markers { Markers }
import ../plane { Length, Point }
import ../segment { Segment }
import ./drawing { are_several, is_within }
import ./junctions { Junctions, Targets }
import ./moves { Shifts, is_allowed, is_fair_move, is_harmless, obstacle_to, shifted }

pub data Plan { shifts: Shifts, gaps: List<Gap> }

// The segment after `shifts`, and some more.
fn shifted_also(segment: Segment, shifts: Shifts, from: [Point], to: Point) -> Segment {
  var trial = shifted(segment, shifts)
  if from.has(segment.start) { trial.start = to }
  if from.has(segment.end) { trial.end = to }
  trial
}

// Joins one group of the segments, as if there were no others.
pub fn plan_shifts(
  lines: Linework,
  group: [SegmentId],
  take targets: Targets,
  markers: Markers,
  tolerance: Length,
) -> Plan {
  claim every id, given in lines.segments {
    if group.has(id) {
      is_allowed(given, shifted(given, result.shifts), lines.anchors, markers.points, tolerance)
    }
  }

  (segments, anchors) = (group.map(id => lines.segments[id]), lines.anchors[..])
  ends = ends_of(segments, anchors, targets, tolerance)
  junctions = Junctions(ends.keys().filter(point => are_several(ends[point].segments, segments)))
  var planner = Planner { segments, anchors, markers, tolerance, ends, junctions, shifts: Shifts() }
  gaps = planner.bring_other_points(planner.take_turns())
  Plan {
    shifts: take planner.shifts,
    gaps: gaps.map(gap => Gap { ..gap, segment: group[gap.segment] }),
  }
}

type Planner {
  segments: [Segment],
  anchors: [Point],
  markers: read Markers,
  tolerance: Length,
  ends: Ends,
  junctions: Junctions,
  shifts: Shifts,
}
  claim are_ends_of(@ends, @segments, @anchors, @tolerance)
  claim every from, to in @shifts { is_fair_move(from, to, @anchors, @tolerance) }
  claim every given in @segments {
    is_harmless(given, shifted(given, @shifts), @markers.points, @tolerance)
  }

// An anchor is fixed. Each end in turn either moves to the nearest fixed point, or becomes one, so
// a row of ends can't drag each other past the tolerance. Returns the gaps of those held back.
fn Planner.take_turns(edit self) -> List<Gap> {
  var unfixed = Set.of(@ends.keys()), gaps = List<Gap>()
  for point in @in_turn() {
    nearest = @ends[point].targets.first_where(
      to => not unfixed.has(to) and @junctions.may_merge(point, to)
    )
    if nearest is some(target) {
      if @held_back([point], target) is some(gap) {
        gaps.push(gap)
      } else {
        @move([point], target)
        @junctions.merge(point, target)
        continue
      }
    }

    unfixed.swap_remove(point)
  }

  gaps
}

// The ends that are held back go first, so that other ends come to them. Then come those where
// most segments meet, so that a stray end comes to them.
fn Planner.in_turn(self) -> List<Point> {
  @ends.keys().sorted_by(point => {
    is_free = @ends[point].targets.all(to => @held_back([point], to) is none)
    (is_free, -@ends[point].segments.size, point)
  })
}

// Closes each gap that it can by bringing the other point, and returns the rest. Closing one may
// free the point that another is waiting for.
fn Planner.bring_other_points(edit self, take gaps: List<Gap>) -> List<Gap> {
  var held = Set.of(gaps.map(gap => gap.end))
  loop {
    for gap in gaps {
      if @bring(@shifts.get(gap.target) else gap.target, gap.end, held) {
        held.swap_remove(gap.end)
      }
    }

    if held.size == gaps.size { return gaps }
    gaps.retain(gap => held.has(gap.end))
  }
}

// Moves a fixed point to an end that's held back, along with all that has joined it, if that's
// allowed. Returns whether they're now together.
fn Planner.bring(edit self, point: Point, end: Point, held: Set<Point>) -> Bool {
  if point == end { return true }
  if held.has(point) or not @ends.has(point) { return false }

  group = @gathered_at(point)
  if not group.all(member => @ends[member].targets.has(end))
      or not @junctions.may_merge(point, end)
      or @held_back(group, end) is not none {
    return false
  }

  @move(group, end)
  @junctions.merge(point, end)
  true
}

// An end that has stayed put, and those that have joined it.
fn Planner.gathered_at(self, end: Point) -> List<Point> {
  [end] + @ends[end].targets.filter(other => @shifts.get(other) == end)
}

// The gap that has to stay, if these ends can't all go to the target.
fn Planner.held_back(self, group: [Point], target: Point) -> Gap? {
  claim if result is none {
    every end in group { @is_free(end, group, target) }
  }

  for end in group {
    if @gap_at(end, group, target) is some(gap) { return gap }
  }

  none
}

fn Planner.gap_at(self, end: Point, group: [Point], target: Point) -> Gap? {
  claim if result is none { @is_free(end, group, target) }

  ids = @ends[end].segments
  for at, id in ids {
    invariant every done in ids[..at] {
      0 <= done < @segments.size
        and is_harmless(
          @segments[done],
          shifted_also(@segments[done], @shifts, group, target),
          @markers.points,
          @tolerance,
        )
    }

    trial = shifted_also(@segments[id], @shifts, group, target)
    if obstacle_to(@segments[id], trial, @markers, @tolerance) is some(obstacle) {
      return Gap { segment: id, end, target, obstacle }
    }
  }

  none
}

spec fn Planner.is_free(self, end: Point, group: [Point], target: Point) -> Bool {
  every given in @segments {
    if given.has_end(end) {
      is_harmless(given, shifted_also(given, @shifts, group, target), @markers.points, @tolerance)
    }
  }
}

fn Planner.move(edit self, group: [Point], target: Point) {
  proved require every point in group {
    @ends.get(point)?.targets.has(target) == true and @is_free(point, group, target)
  }

  add_shifts(edit @shifts, group, target)
}

fn add_shifts(edit shifts: Shifts, from: [Point], to: Point) {
  claim every point: Point {
    shifts.get(point) == if from.has(point) { some(to) } else { (old shifts).get(point) }
  }

  for point in from { shifts[point] = to }
}

// A line's end that has other points within the tolerance.
data End {
  targets: List<Point>,       // those of them that it may be merged with, with the nearest first
  segments: List<SegmentId>,  // those that end here
}

type Ends = Map<Point, End>

spec fn are_ends_of(ends: Ends, segments: [Segment], anchors: [Point], tolerance: Length) -> Bool {
  every point, end in ends {
    not anchors.has(point)
      and (every target in end.targets { is_within(point, target, tolerance) })
      and has_all_segments(end, point, segments)
  }
}

spec fn has_all_segments(end: End, point: Point, segments: [Segment]) -> Bool {
  every id, segment in segments {
    if segment.has_end(point) { end.segments.has(id) }
  }
}

// Those of the points that are ends of these segments, and may move.
fn ends_of(
  segments: [Segment],
  anchors: [Point],
  take targets: Targets,
  tolerance: Length,
) -> Ends {
  claim are_ends_of(result, segments, anchors, tolerance)

  fixed = Set.of(anchors)
  var ends = Ends()
  ends.reserve(targets.size)
  for (point, others) in take targets {
    if fixed.has(point) { continue }
    nearest_first = others
      .sorted_by(target => (plane.squared_distance(point, target), target))
      .filter(target => is_within(point, target, tolerance))
    ends[point] = End { targets: nearest_first, segments: [] }
  }

  for id, segment in segments {
    invariant every point, end in ends {
      not fixed.has(point)
        and (every target in end.targets { is_within(point, target, tolerance) })
        and has_all_segments(end, point, segments[..id])
    }

    if edit ends.get(segment.start) is some(end) { end.segments.push(id) }
    if edit ends.get(segment.end) is some(end) { end.segments.push(id) }
  }

  ends.retain((_, end) => not end.segments.is_empty())
  ends
}
