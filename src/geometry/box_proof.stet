// A proof that an arc's box holds the arc, and everything between it and its chord.
import ./circle_proof { equation, sign, wedge }
import ./plane { Bounds, Point }
import ./segment { Segment }

// Whether the point is on an arc, on its chord, or between the two.
pub spec fn is_under(arc: Segment, point: Point) -> Bool {
  opaque
  through = arc.through else return false
  turn = sign(wedge(arc.start, through, arc.end))
  sign(wedge(arc.start, point, arc.end)) != -turn
    and sign(equation(arc.start, through, arc.end, point)) != turn
}

pub spec fn encloses(box: Bounds, segment: Segment) -> Bool {
  box.meets(segment.start.bounds())
    and box.meets(segment.end.bounds())
    and (if segment.through is some(through) { wedge(segment.start, through, segment.end) != 0 })
    and every point: Point {
      if is_under(segment, point) { box.meets(point.bounds()) }
    }
}

// Whether a margin is enough along one axis, for a chord with these sizes along and across it.
pub spec fn is_enough(margin: Int, along: Int, across: Int, cosine: Int, sine: Int) -> Bool {
  if cosine <= 0 {
    2 * margin >= across or 4 * margin * -cosine >= across * sine
  } else {
    2 * margin * sine >= (along + across) * (sine + 2 * cosine)
  }
}

spec fn size(n: Int) -> Int {
  if n < 0 { -n } else { n }
}

spec fn dot(from: Point, a: Point, b: Point) -> Int {
  (a.x - from.x) * (b.x - from.x) + (a.y - from.y) * (b.y - from.y)
}

pub proof fn stays_in_box(arc: Segment, through: Point, point: Point, wide: Int, tall: Int) {
  spec (a, b) = (arc.start, arc.end)
  spec cosine = dot(through, a, b)
  spec sine = size(wedge(a, through, b))

  require arc.through == through, sine > 0, is_under(arc, point), wide >= 0, tall >= 0
  require is_enough(wide, size(b.x - a.x), size(b.y - a.y), cosine, sine)
  require is_enough(tall, size(b.y - a.y), size(b.x - a.x), cosine, sine)

  claim min(a.x, b.x) - wide <= point.x <= max(a.x, b.x) + wide
  claim min(a.y, b.y) - tall <= point.y <= max(a.y, b.y) + tall

  sees_wider_angle(arc, through, point)
  spec (ux, uy, vx, vy) = (point.x - a.x, point.y - a.y, point.x - b.x, point.y - b.y)
  within_margin(ux, uy, vx, vy, cosine, sine, wide)
  within_margin(-ux, uy, -vx, vy, cosine, sine, wide)
  within_margin(uy, ux, vy, vx, cosine, sine, tall)
  within_margin(-uy, ux, -vy, vx, cosine, sine, tall)
}

// From under an arc, the angle between its ends is at least what it is from the middle point.
proof fn sees_wider_angle(arc: Segment, through: Point, point: Point) {
  spec (a, b) = (arc.start, arc.end)

  require arc.through == through, wedge(a, through, b) != 0, is_under(arc, point)

  claim dot(point, a, b) * size(wedge(a, through, b))
    <= dot(through, a, b) * size(wedge(a, point, b))

  prove equation(a, through, b, point)
    == dot(point, a, b) * wedge(a, through, b) - dot(through, a, b) * wedge(a, point, b)
}

// The same, where u and v are the steps from the arc's ends to the point.
spec fn is_wider(ux: Int, uy: Int, vx: Int, vy: Int, cosine: Int, sine: Int) -> Bool {
  (ux * vx + uy * vy) * sine <= cosine * size(uy * vx - ux * vy)
}

proof fn within_margin(ux: Int, uy: Int, vx: Int, vy: Int, cosine: Int, sine: Int, margin: Int) {
  require sine > 0, margin >= 0, is_wider(ux, uy, vx, vy, cosine, sine)
  require is_enough(margin, size(ux - vx), size(uy - vy), cosine, sine)
  claim ux <= margin or vx <= margin

  if ux > margin and vx > margin {
    if cosine > 0 {
      cross_is_small(ux + vx, uy + vy, ux - vx, uy - vy)
      long_arc(
        max(size(ux + vx), size(uy + vy)),
        size(ux - vx) + size(uy - vy),
        ux * vx + uy * vy,
        size(uy * vx - ux * vy),
        cosine,
        sine,
        margin,
      )
    } else {
      // The point sees the ends at a right angle or more, so one is above it and one is below.
      prove uy * vy < 0
      short_arc(ux, size(uy), vx, size(vy), -cosine, sine, margin)
    }
  }
}

proof fn short_arc(ux: Int, up: Int, vx: Int, down: Int, flatness: Int, sine: Int, margin: Int) {
  require sine > 0, flatness >= 0, margin >= 0, ux > margin, vx > margin, up > 0, down > 0
  require (up * down - ux * vx) * sine >= flatness * (up * vx + ux * down)
  claim 2 * margin < up + down and 4 * margin * flatness < (up + down) * sine

  spec cross = up * vx + ux * down
  mul_nonnegative(flatness, cross)
}

proof fn cross_is_small(wx: Int, wy: Int, dx: Int, dy: Int) {
  spec (far, chord) = (max(size(wx), size(wy)), size(dx) + size(dy))
  claim size(wx * dy - wy * dx) <= far * chord
  claim wx * wx + wy * wy - dx * dx - dy * dy >= far * far - chord * chord
}

proof fn long_arc(far: Int, chord: Int, dot: Int, cross: Int, cosine: Int, sine: Int, margin: Int) {
  require sine > 0, cosine > 0, chord >= 0, far >= 0, dot * sine <= cosine * cross
  require far * far - chord * chord <= 4 * dot, 2 * cross <= far * chord
  require 2 * margin * sine >= chord * (sine + 2 * cosine)
  claim far <= 2 * margin

  mul_monotonic(far * far - chord * chord, 4 * dot, sine)
  mul_monotonic(2 * cross, far * chord, cosine)
}
