# Notes

## Rules that must always hold
1. An area gets an owner only if exactly one reference point lies in it. A point in a hole isn't in
   the area around the hole, and one near an arc is judged against the true curve, however close.
2. Shuffling or reversing the boundary lines never changes the parcels or the surfaces, even if they
   have faults.
3. Joining moves only the ends of lines, and none of them by more than the tolerance. A point that's
   partway along any line, even a loose one, stays put although another line ends there. No part of
   an arc ends up further than the tolerance from the circle that the file gave it, and no boundary
   moves over a reference point, onto one or off one.
4. Joining never merges two junctions. A junction is a point where two or more different segments end
   before joining, and a lone end has just one. Segments that lead nowhere don't count when the others
   are joined, and those others still share each point that they shared. If every end meets another
   segment exactly, nothing moves.
5. Nothing goes missing in silence. What can't be read or assembled is reported with its line, and so
   is each area that gets no owner. Every record that should have a parcel or a surface, or that has
   a surface's lines, is either written or reported with its own line.
6. A sliver or a loose boundary never costs or changes a parcel that it doesn't reach. One that leads
   nowhere doesn't reach a parcel that it stays clear of, however narrowly, unless it crosses a
   segment that ends there.
7. A surface is made of all of its own record's lines and no others. Another record's lines, sound or
   faulty, never change it or cost it.
8. `--line-attributes` changes no shape, area or other property, nor which features are written. With
   it, every straight and arc of a feature has exactly one entry for each LINEATTR attribute, from a
   line that runs along it, and each defined value that it loses to a different one is a problem.

## Other rules
### Reading and writing
- Each TOPI section is assembled by itself, even if its topic comes again.
- A value that doesn't fit its type, a wrong number of fields or a repeated record id refuses the
  file, whichever table it's in. Boundary lines' own ids and the heights of all lines' points aren't
  used, and aren't checked.
- An AREA's reference point stands in its attribute's place in the OBJE row, and has a height if the
  boundaries do. If it's OPTIONAL and undefined, the record has no parcel, and that isn't a problem.
- Dates are written as YYYY-MM-DD, enumeration values by their paths, as in `a.b`, and undefined
  values as null. A reference that's undefined or broken brings no further properties.
- The order of the `--layer` names makes no difference. Nothing is reported of a layer that isn't
  chosen, not even its lost heights.
- A straight is reported by the line of the LIPT that ends it, an arc by the line of its ARCP, and
  an area with no point by one of its segments.

### Lines and areas
- Lines meet at any point that they both have, and not only at their ends. A hole may touch its outer
  ring, or another hole, at a point.
- A segment that's given twice counts once, and a repeated point is ignored.
- An arc whose three points are in a row, in order, is a straight. A full circle needs two arcs.
- A point on a boundary belongs to neither side. One in the sliver of an allowed overlap counts as on
  a boundary, unless the sliver is part of just one area, as where a hole pokes out of the outermost
  ring.

### Joining
- A segment leads nowhere if one of its ends has no other segment's end within the tolerance, or only
  those of segments that lead nowhere. So does a tiny one that just turns back to where it came from,
  and a line that bends within the tolerance of a corner and has a dead end beyond, unless a lone end
  could join that bend.
- Those segments take their turns after all the others, and their ends follow a point that they
  shared. But one stays as it's drawn if it would close a ring, run into a segment that it was clear
  of, or take a crossing or a bad arc to a node whose segments it was clear of.
- In its turn, an end joins the nearest point that's partway along a line or has already stayed put,
  or else stays put itself. Ends that are held back go first, then those where more segments meet,
  and then those further west. A junction can come only to a lone end, and only if no other junction
  has. Lone ends that have joined each other don't make a junction.
- An end is held back if moving it would break rule 3 or turn an arc around. Once all have had their
  turn, the other point comes to it if the rules allow, with every end that has joined that point. If
  not, the end is reported, and no area that it's in or on is written. No gap is opened again to close
  another, even if it's the move at an arc's one end that holds its other end back.
- Points that are connected by segments within the tolerance aren't joined, so tiny segments stay.

### Faults
- A boundary that has the same area on both sides is loose too. A loose boundary doesn't cost an area
  that it only touches from outside, nor the parcel around a hole that it's in.
- Bad arcs are set aside like crossing segments, and cost the same areas. Lines that this leaves loose
  aren't reported again.
- A sliver is inside out if the allowed overlaps between its own sides are larger than the rest of
  it, or if it's between two arcs that are too close to tell apart and comes out with no area or a
  negative one. The segments that turn it so are set aside, and it's reported once, by the line of
  one of them. Other overlaps stay allowed, even those with one of its sides.
- A ring that meets no other isn't inside out, in an AREA or a SURFACE. If its overlap is larger than
  the rest of it, its area is the overlap less the rest, and what's around it is written.

### Surfaces
- A line's record has to be in the same TOPI section, before or after it. A line that has no record is
  reported by its OBJE row, and costs no surface.
- An undefined line counts as no line, so it isn't reported even if it has no record. One whose points
  are all the same does count, though it isn't a stray line. So a record that has no others is
  reported, even if its SURFACE is OPTIONAL.
- A surface's hole needs no owner, and two holes can't share a segment.
- A record that's left out is reported once for each SURFACE that it loses, with its id and the
  reason, and so is each fault in its lines.

### Line attributes
- A line runs along a feature's segment if, once its ends are joined, it has a segment with the same
  ends and the same curve, whatever its middle point. For a surface, only its record's lines count.
- Each LINEATTR attribute of a segment is settled by itself. Of several points, the westernmost is
  shown. Heights are compared as numbers, but a text or a reference's id only by its characters.
