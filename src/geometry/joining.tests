import ./plane { metre }
import ./shapes { at, nudged, straight }

test "a loose end is joined at the tolerance, and not beyond it" {
  lines = [straight(0, 0, 50, 0), straight(53, 4, 90, 90)]
  expect join(lines, 5 * metre) == [straight(0, 0, 50, 0), straight(50, 0, 90, 90)]
  expect join(lines, 5 * metre - 1) == lines
}

test "a loose end goes to the nearest point where lines meet, and those stay put" {
  corners: List<Segment> = [
    straight(0, 90, 49, 0),
    straight(0, -90, 49, 0),
    straight(99, 90, 52, 0),
    straight(99, -90, 52, 0),
  ]
  expect join(corners + [straight(51, 0, 51, 90)], 5 * metre) == corners + [straight(52, 0, 51, 90)]
}

test "a row of loose ends doesn't collapse into one" {
  lines = [straight(0, 0, 0, 90), straight(4, 0, 40, 90), straight(8, 0, 80, 90)]
  expect join(lines, 5 * metre).map(line => line.start) == [at(0, 0), at(0, 0), at(8, 0)]
}

test "an end that its line repeats is still loose" {
  end = nudged(at(50, 0), 1, 0)
  lines = [
    straight(0, 0, 50, 0),
    Segment { start: end, end },
    Segment { start: end, end: at(9, 9) },
  ]
  expect join(lines, 1)[2] == straight(50, 0, 9, 9)
}

type Near = Int where 0 <= it <= 5

test "a point where two lines meet never moves" (ends: List<(Near, Near, Near, Near)>) {
  lines = ends.map(((a, b, c, d)) => straight(a, b, c, d)).filter(line => line.start != line.end)
  for i, joined in join(lines, 2 * metre) {
    if lines.count(line => line.has_end(lines[i].start)) > 1 {
      expect joined.start == lines[i].start
    }

    if lines.count(line => line.has_end(lines[i].end)) > 1 { expect joined.end == lines[i].end }
  }
}
