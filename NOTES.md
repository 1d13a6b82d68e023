# Notes

## Rules that must always hold
Areas, parcels and reference points are those of an AREA attribute, and surfaces those of a SURFACE.

1. An area gets an owner only if exactly one reference point lies in it. Every other area is
   reported, and nobody guesses whose it is.
2. A point inside a hole doesn't belong to the parcel around the hole.
3. A point near an arc is judged against the true curve, however close it is. Joining never moves a
   boundary over a reference point, onto one or off one.
4. Shuffling or reversing the boundary lines never changes the parcels or the surfaces, even if they
   have faults.
5. Joining moves only the ends of lines, and none of them by more than the tolerance. A point that's
   partway along any line, even a loose one, stays put although another line ends there. No part of
   an arc ends up further than the tolerance from the circle that the file gave it.
6. No parcel goes missing in silence: what can't be read or assembled is reported with its line.
   Every record that should have a parcel is either written or reported with its own line.
7. A sliver or a loose boundary never costs or changes a parcel that it doesn't reach. One that leads
   nowhere doesn't reach a parcel that it stays clear of, however narrowly, unless it crosses a
   segment that ends there.
8. A surface is made of all of its own record's lines and no others. Another record's lines, sound or
   faulty, never change it or cost it.
9. Every record that has lines, or must have a surface, is either written or reported with its own
   line.
10. With `--line-attributes`, every straight and arc of a feature has exactly one entry for each
    LINEATTR attribute, and never shows a value from a line that doesn't run along it.
11. That option changes no shape, area or other property, nor which features are written.
12. With it, each defined value that a written feature loses to a different one is a problem.
13. Joining never merges two junctions, which are points where two or more different segments end as
    they're drawn. Segments that lead nowhere don't count when the others are joined. If every end
    meets another segment exactly, the tolerance changes nothing.

## Other rules
- Sound parcels are written even if others have problems, and the exit code is then 1.
- A point exactly on a boundary belongs to neither side, and is reported.
- An AREA's reference point stands in its attribute's place in the OBJE row, and has a height if the
  boundaries do.
- A segment leads nowhere if one of its ends has no other segment's end within the tolerance, or only
  those of segments that lead nowhere. So does a tiny one that just turns back to where it came from.
  So does a line that bends within the tolerance of a corner and has a dead end beyond, unless a lone
  end could join that bend. The others are joined first, without these.
- Then these take their turns, and a loose end follows a point that it shared. But a loose segment
  stays as it's drawn if it would close a ring, run into a segment that it was clear of, or take a
  crossing or a bad arc to a node whose segments it was clear of.
- Ends take turns. Each joins the nearest point that's partway along a line or has already stayed
  put, or else stays put itself. Ends that are held back go first, then those where more segments
  meet, and then those further west. No end joins the middle of a segment.
- A junction can come only to a lone end, and only if no other junction has. Lone ends that have
  joined each other don't make a junction.
- An end is held back if moving it would break rule 3 or 5, or turn an arc around. Once all have had
  their turn, the other point comes to it if the rules allow, with every end that has joined that
  point. If not, the end stays put and is reported, and no area that it's in or on is written.
- No gap is opened again to close another, even if it's the move at an arc's one end that holds its
  other end back.
- Points that are connected by segments within the tolerance aren't joined, so tiny segments stay.
- Lines meet at any point that they both have, and not only at their ends.
- A segment that's given twice counts once, and a repeated point is ignored.
- An arc whose three points are in a row, in order, is a straight. A full circle needs two arcs.
- A hole may touch its outer ring, or another hole, at a point.
- A point in the sliver of an allowed overlap counts as on a boundary, unless the sliver is part of
  just one area, as where a hole pokes out of the outermost ring.
- A boundary is loose if it leads nowhere, or has the same area on both sides. An area that has one
  in it isn't written, and its record is reported. An area that it only touches from outside is
  written, and so is the parcel around a hole that has one in it.
- Crossing segments and bad arcs are set aside. No area that one of their ends is in or on is
  written, and lines that this leaves loose aren't reported again.
- A sliver is inside out if the allowed overlaps between its own sides are larger than the rest of
  it. The segments of all those overlaps are set aside as if they crossed, and the sliver is reported
  once, by the line of one of them. Other overlaps stay allowed, even those with one of its sides.
- A ring that meets no other isn't inside out, in an AREA or a SURFACE. If its overlap is larger than
  the rest of it, its area is the overlap less the rest, and what's around it is written.
- Two arcs between the same ends may be too close to tell apart. If their sliver comes out with no
  area or inside out, both are set aside and reported in the same way.
- A record whose AREA is OPTIONAL and undefined has no parcel, and that isn't a problem.
- A SURFACE's line names its record, which has to be in the same TOPI section, before or after it.
  A line whose record is undefined or isn't there is reported by its OBJE row, and costs no surface.
- An undefined line counts as no line, so it isn't reported even if its record is undefined or missing.
- A surface's line whose points are all the same isn't a stray line. But it's still a line, so a record
  that has no others is reported, even if its SURFACE is OPTIONAL.
- Among one record's lines, the rules for an AREA's boundaries hold. No reference point holds an end
  back, since a surface has none.
- A surface is written only if its lines have no fault, and once they're joined, all of their segments
  lie on one outer ring and its holes. A hole needs no owner. Two holes can't share a segment.
- A record that's left out is reported once for each SURFACE that it loses, with its id and the
  reason, and so is each fault in its lines. One with no lines is reported unless that's OPTIONAL.
- Within a TOPI section, layers come in the model's order, whatever the order of the `--layer` names.
  Nothing is reported of a layer that isn't chosen, not even its lost heights.
- A line runs along a feature's segment if, once its ends are joined, it has a segment with the same
  ends and the same curve, whatever its middle point. For a surface, only its record's lines count.
- Each LINEATTR attribute of a segment is settled by itself. Of several points, the westernmost is
  shown. Heights are compared as numbers, but a text or a reference's id only by its characters.
- Each TOPI section is assembled by itself, even if its topic comes again.
- A value that doesn't fit its type, a wrong number of fields or a repeated record id refuses the
  file, whichever table it's in. Boundary lines' own ids and the heights of all lines' points aren't
  used, and aren't checked.
- A straight is reported by the line of the LIPT that ends it, an arc by the line of its ARCP, and
  an area with no point by one of its segments.
- Dates are written as YYYY-MM-DD, enumeration values by their paths, as in `a.b`, and undefined
  values as null. A reference that's undefined or broken brings no further properties.
