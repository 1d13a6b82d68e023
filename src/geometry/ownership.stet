// Matches areas with reference points. A point is named by its position in the list of places.
import ./areas { Place }

pub type Verdict = owned(Size) | unclaimed | contested(List<Size>)

spec fn is_in(place: Place, area: Int) -> Bool { place is :inside(found) and found == area }

// Whether `points` lists exactly the points that are in the area, each one once.
spec fn are_all_in(points: [Size], places: [Place], area: Int) -> Bool {
  (every point in points { point < places.size and is_in(places[point], area) })
    and (every point in 0..places.size {
      if is_in(places[point], area) { points.has(point) }
    })
    and (every i in 1..points.size { points[i - 1] < points[i] })
}

spec fn is_fair(verdict: Verdict, places: [Place], area: Int) -> Bool {
  match verdict {
    :owned(owner) => owner < places.size
      and every point in 0..places.size { is_in(places[point], area) == (point == owner) }
    :unclaimed => every place in places { not is_in(place, area) }
    :contested(points) => points.size >= 2 and are_all_in(points, places, area)
  }
}

// Returns a verdict for each area.
pub fn judge(places: [Place], area_count: Size) -> List<Verdict> {
  claim result.size == area_count
  claim every area in 0..area_count { is_fair(result[area], places, area) }

  // No point is in an area that has no verdict.
  claim every place in places {
    if place is :inside(area) { area < area_count }
  }

  // Nobody is given two areas.
  claim every a in 0..area_count, b in 0..a {
    if result[a] is :owned(first) and result[b] is :owned(second) { first != second }
  }

  var claimants = List.filled(area_count, List<Size>())
  for point, place in places {
    invariant every area in 0..area_count { are_all_in(claimants[area], places[..point], area) }

    if place is :inside(area) { claimants[area].push(point) }
  }

  claimants.map(verdict_for)
}

fn verdict_for(points: List<Size>) -> Verdict {
  match points {
    [] => :unclaimed
    [owner] => :owned(owner)
    else => :contested(points)
  }
}

expect judge([:inside(2), :on_edge, :inside(0), :nowhere, :inside(2)], 3)
  == [:owned(2), :unclaimed, :contested([0, 4])]
