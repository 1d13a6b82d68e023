// What can be wrong with boundary lines. A segment is named by its position in the Linework.
import ./plane { Point }

pub type SegmentId = Int

pub type Fault =
  | bad_arc(SegmentId)                     // its points make no circle, or one that's out of range
  | crossing(SegmentId, SegmentId, Point)  // they cross, or touch where one of them has no point
  | loose_end(SegmentId, Point)            // nothing else ends there
  | bridge(SegmentId)                      // it has the same area on both sides
  | unjoined(Gap)
  | inside_out(Sliver)

// A thin area that's inside out, with the two or more segments that turn it so.
pub data Sliver { segments: List<SegmentId>, near: Point }

// An end that wasn't moved to `target`, because of what that would do to a segment that ends there.
pub data Gap { segment: SegmentId, end: Point, target: Point, obstacle: Obstacle }

pub type Obstacle =
  | drift          // an arc's curve would move by more than the tolerance
  | marker(Point)  // the segment would move across this reference point
