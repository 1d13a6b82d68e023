# Notes

## Open questions
- The spec says that an area with no reference point, or several, is reported. It doesn't say
  whether the sound parcels of the same file are still written. They are, and the exit code is 1.
- The spec doesn't say whom a point exactly on a boundary belongs to. It belongs to neither side,
  and is reported.

## Rules that must always hold
1. An area gets an owner only if exactly one reference point lies in it. Every other area is
   reported, and nobody guesses whose it is.
2. A point inside a hole doesn't belong to the parcel around the hole.
3. A point near an arc is judged against the true curve, however close it is.
4. Shuffling or reversing the boundary lines never changes the parcels.
5. Joining moves only the ends of lines, and none of them by more than the tolerance.
6. No parcel goes missing in silence: what can't be read or assembled is reported with its line.
