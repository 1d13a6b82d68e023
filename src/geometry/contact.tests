import random
import ./shapes { arc, at, nudged, straight, walk }

test contact {
  straight(0, 0, 4, 4), straight(0, 4, 4, 0)      => :crossing(at(2, 2))
  straight(0, 0, 4, 4), straight(2, 2, 4, 0)      => :crossing(at(2, 2))
  straight(0, 0, 4, 4), straight(0, 0, 2, 2)      => :crossing(at(2, 2))
  straight(0, 0, 4, 4), straight(4, 4, 6, 6)      => :apart
  straight(0, 0, 4, 4), straight(4, 4, 6, 0)      => :apart
  straight(0, 0, 4, 4), straight(4, 4, 0, 0)      => :same
  arc(5, 0, 0, 5, -5, 0), straight(3, 0, 3, 9)    => :crossing(at(3, 4))
  arc(5, 0, 3, 4, -5, 0), straight(-9, 5, 9, 5)   => :crossing(at(0, 5))
  arc(5, 0, 0, 5, -5, 0), straight(3, 1, 3, -9)   => :apart
  arc(5, 0, 0, 5, -5, 0), straight(-5, 0, 5, 0)   => :apart
  arc(5, 0, 0, 5, -5, 0), straight(5, 0, 5, 9)    => :apart
  arc(5, 0, 0, 5, -5, 0), arc(11, 0, 6, 5, 1, 0)  => :crossing(at(3, 4))
  arc(5, 0, 0, 5, -5, 0), arc(4, 0, 0, 4, -4, 0)  => :apart
  arc(5, 0, 0, 5, -5, 0), arc(5, 0, 0, -5, -5, 0) => :apart
  arc(5, 0, 0, 5, -5, 0), arc(-5, 0, 3, 4, 5, 0)  => :same
  arc(5, 0, 0, 5, -5, 0), arc(3, 4, 4, 3, 0, -5)  => :crossing(at(3, 4))
}

test "a straight that misses an arc by a nanometre is apart from it" {
  above = Segment { start: nudged(at(-9, 5), 0, 1), end: nudged(at(9, 5), 0, 1) }
  expect contact(arc(5, 0, 3, 4, -5, 0), above) == :apart
}

test "an overlap is measured at its widest" {
  // The arc rises 1 above the straight, and the mirrored arc falls 1 below it.
  rising = arc(-3, 4, 0, 5, 5, 0)
  (other, height) = each((straight(9, 4, -3, 4), 1e9), (arc(-3, 4, 0, 3, 5, 8), 2e9))
  :overlap(found) = contact(rising, other) else panic("expected an overlap")
  expect found.node == at(-3, 4) and found.tip == at(3, 4)
  expect (found.height - height).abs() < 1.0
}

// A segment on a grid of the given size. On a small grid, segments often touch or share ends.
fn random_segment(edit rng: random.Rng, size: Int) -> Segment {
  loop {
    [start, through, end] =
      List.filled_by(3, _ => at(rng.below(size), rng.below(size))) else continue
    segment = Segment { start, end, through: if rng.chance(0.7) { through } else { none } }
    if start != end and segment.bounds() is not none { return segment }
  }
}

fn kind(found: Contact) -> Str {
  match found {
    :apart => "apart"
    :crossing(_) => "crossing"
    :overlap(_) => "overlap"
    :same => "same"
  }
}

test "the kind of contact doesn't depend on order or direction" (seed: u64) {
  var rng = random.new(seed)
  for _ in 0..10 {
    a = random_segment(edit rng, 4)
    b = random_segment(edit rng, 4)
    expected = kind(contact(a, b))
    expect kind(contact(b, a)) == expected
    expect kind(contact(a.reversed(), b)) == expected
    expect kind(contact(a, b.reversed())) == expected
  }
}

fn is_left(a: (F64, F64), b: (F64, F64), c: (F64, F64)) -> Bool {
  (b.0 - a.0) * (c.1 - a.1) > (b.1 - a.1) * (c.0 - a.0)
}

fn walks_cross(a: [(F64, F64)], b: [(F64, F64)]) -> Bool {
  for i in 1..a.size {
    for j in 1..b.size {
      if is_left(a[i - 1], a[i], b[j - 1]) != is_left(a[i - 1], a[i], b[j])
          and is_left(b[j - 1], b[j], a[i - 1]) != is_left(b[j - 1], b[j], a[i]) {
        return true
      }
    }
  }

  false
}

// The model can't judge a near miss, so these are fixed cases on a grid where those are rare.
test "crossings agree with a walk along both segments" {
  set_time_limit(120s)
  var rng = random.new(1)
  for _ in 0..150 {
    a = random_segment(edit rng, 1000)
    b = random_segment(edit rng, 1000)
    expect (contact(a, b) is :crossing(_)) == walks_cross(walk(a), walk(b))
  }
}
