# Notes

## Open questions
- The spec says that an area with no reference point, or several, is reported. It doesn't say
  whether the sound parcels of the same file are still written. They are, and the exit code is 1.
- The spec doesn't say whom a point exactly on a boundary belongs to. It belongs to neither side,
  and is reported.
- The spec doesn't say which curve is the true one once an arc's end has been joined. Points are
  judged against the joined arc, which is the one that's written. Rule 5 keeps it close to the given
  one, and `--tolerance 0` keeps it the same.
- Neither the INTERLIS 1 standard nor a real transfer was at hand, so both formats are written from
  memory. Try a real delivery first. It's assumed that an AREA's reference point stands in its
  attribute's place in the OBJE row, and has a height if the boundaries do.

## Rules that must always hold
1. An area gets an owner only if exactly one reference point lies in it. Every other area is
   reported, and nobody guesses whose it is.
2. A point inside a hole doesn't belong to the parcel around the hole.
3. A point near an arc is judged against the true curve, however close it is.
4. Shuffling or reversing the boundary lines never changes the parcels.
5. Joining moves only the ends of lines, and none of them by more than the tolerance. A point that's
   partway along any line stays put, even if another line ends there. No part of an arc ends up
   further than the tolerance from the circle that the file gave it.
6. No parcel goes missing in silence: what can't be read or assembled is reported with its line.

## Other rules
- An end joins the nearest point of a line, and never the middle of a segment. An arc's middle point
  never moves. Ends that can't move without swinging an arc stay put first, then those where more
  segments meet, and then those further west.
- An end that can't be joined without swinging an arc, or turning it around, is left where it is and
  reported. No area that it's in or on is written.
- Points that are connected by segments within the tolerance aren't joined, so tiny segments stay.
- Lines meet at any point that they both have, and not only at their ends.
- A segment that's given twice counts once, and a repeated point is ignored.
- An arc whose three points are in a row, in order, is a straight. A full circle needs two arcs.
- A hole may touch its outer ring, or another hole, at a point.
- A point in the sliver of an allowed overlap counts as on a boundary.
- Crossing segments and bad arcs are set aside. No area that one of their ends is in or on is
  written, and lines that this leaves loose aren't reported again.
- A boundary that leads nowhere is reported, and the parcel that it lies in is still written.
- If an allowed overlap is larger than the area that it belongs to, so that the areas can't be told
  apart, that alone is reported, and nothing is written for that layer of that TOPI section.
- A record whose AREA is OPTIONAL and undefined has no parcel, and that isn't a problem.
- Each TOPI section is assembled by itself, even if its topic comes again.
- A value that doesn't fit its type, a wrong number of fields or a repeated record id refuses the
  file, whichever table it's in.
- A straight is reported by the line of the LIPT that ends it, an arc by the line of its ARCP, and
  an area with no point by one of its segments.
- Dates are written as YYYY-MM-DD, enumeration values by their paths, as in `a.b`, and undefined
  values as null. A reference that's undefined or broken brings no further properties.
