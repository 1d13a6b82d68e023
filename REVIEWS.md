# Reviews
The first review's three bugs and the second's bug 1 have been fixed, and a lost LINEATTR value is now a
problem. The second review's bugs 2 and 3 are still open.

## 2027-01-06, of 87f6a09
### Bugs, worst first
The first two use example/village.ili and the default options. Their lines are in
`Liegenschaft_Geometrie`, and their coordinates are given from (2600000 1200000). In both, the program
keeps to NOTES.md's "Ends take turns", but breaks a more important rule.

1. **An area with a neck of up to 2 mm is cut in two, so its owners are guessed, or half of it is lost.**
   - Input: two lines of straights, `(10 5) (0 0) (0 10) (10 5.002)` and
     `(10 5.002) (20 10) (20 0) (10 5)`. They make one ring, with no gap and no fault. Record 11 has its
     point at `(2 5)`, and record 12 at `(18 5)`.
   - Right: one area of 100.02 m² is reported for having 2 reference points, with exit code 1, as it is
     with `--tolerance 0`. SPEC.md forbids guessing an owner, and there's no gap to close.
   - Seen: 11 and 12 each get 50 m², with no report and exit code 0.
   - Without record 12 the file is sound, and 11 should get 100.02 m² with exit code 0. It's written
     with 50 m². The exit code is 1, but the only report is of an area with no reference point, and
     doesn't name 11. A SURFACE with that ring, given as six straights, is left out for making
     "2 outer rings". Given as one line that starts at `(0 0)`, both come out whole.
2. **A loose boundary outside a parcel costs or changes it.**
   - Input: the line `(0 0) (0 40) (40 40) (40 0) (0.001 0)`, with record 11 at `(20 20)`. By itself,
     that gives 1600 m² and exit code 0. Add the line `(-10 0) (-0.002 0)`, which stops 2 mm outside.
   - Right: the loose line is reported, and 11 is written as before. That's rule 7, and NOTES.md says
     that even an area that a loose boundary touches from outside is written.
   - Seen: no parcel is written, and 11's point "is in no closed area".
   - With the square closed exactly at `(0 0)`, and the loose line `(-10 5) (-0.002 0) (-10 -5)`, 11 is
     written with 1600.04 m² in place of 1600. No report names it.
3. **One line becomes the surface of records in two tables.** It takes unlikely names.
   - Input: table `A_B` has `C: SURFACE`, table `A` has `B_C: OPTIONAL SURFACE`, and each has a record 1.
     `TABL A_B_C` follows `TABL A_B`, with one 5 m square for record 1. `TABL A` comes last.
   - Right: only A_B's record gets the square (rule 8), or the clash of names is reported by line.
   - Seen: both records get it, with no report and exit code 0.

### For the owner to decide
These follow the documents, but could hurt a user.
- **A disputed border can look settled with exit code 0.** If one line gives a segment as `streitig`
  and another as `rechtskraeftig`, the second is written. Only standard error tells of it.
- **A copy of a disputed arc can hide the dispute on one side.** To example/village.itf, add the arc
  between 101 and 102 again, with no value and with `ARCP 2600047.913 1200030.000`, which is on it to
  the millimetre. All of 102's entries are then null. The exit code is 1, but the only report is of
  an area of 0.0043 m² with no reference point.
- **A surface can be written without its hole.** If the hole's line has `@` for its record, that line
  is reported, but the surface is written with the hole filled in, and no report names it.
- **`geometry` can be an invalid polygon although the file is sound.** Take the half circle from
  `(-25 0)` through `(0 25)` to `(25 0)` and its chord, with the hole `(0 10) (3 24.819) (5 10)`. That
  hole is inside the true arc, but pokes through the straights that draw it. The exit code is 0.

### Tried, with nothing wrong
- About 1.1 million random tangles of straights and arcs, tiny or thin, with gaps and overlaps, each as
  an AREA and as a SURFACE. None panicked or gave a negative area, and shuffling and reversing their
  lines changed no feature or LINEATTR entry.
- 4,000 sound plans in which two to five curves leave one point along the same tangent, rounded to
  millimetres. Each had no problem, and the right total area.
- Byte order marks, CR LF, Ctrl-Z, Latin-1, no-break spaces, text that looks like tags, a transfer or a
  TOPI section given twice, both village files cut at every byte, a link, a full disk and odd options.
- 62,500 parcels with references, 62,500 holes, a ring of 300,000 points, 2,000 nested rings, 50,000
  TOPI sections, and towns whose lines were all doubled, shifted or left open. Each took under 5
  seconds. The slowest input was 20,000 tilted, curved strips of 2 by 420 m, which took 25 seconds.

## 2027-01-06, a second review, of c825984
### Bugs, worst first
Each costs a parcel that should be written, with a report and exit code 1. All use example/rights.ili
and the default options. Their lines are in `Liegenschaft_Geometrie`, and their coordinates are given
from (2600000 1200000).

1. **An arc with a small gap at each end isn't joined, although the other line could come to it.**
   - Input: a turning circle, as the arc from `(-6 -8)` through `(0 10)` to `(6 -8)`, and the straights
     `(5.999 -7.999) (0 -30) (-6 -8.001)`. The gaps are 1.4 mm and 1 mm. Record 11 is at `(0 0)`.
   - Right: 11 gets about 429.8 m², with exit code 0. NOTES.md has an end that's held back reported
     if "the other point can't come to it", and nothing holds the straight's end back.
   - Seen: the arc's eastern end "isn't joined", and 11's point "is in no closed area". A SURFACE with
     those lines is left out too. Either gap alone is closed, and so are both with the *smaller*
     `--tolerance 0.0015`.
2. **Joining makes a crossing that the file doesn't have, if a line ends in a tiny segment.**
   - Input: the lines `(20 10) (20 0) (10 0) (9.999 0)` and `(9.998 0) (0 0) (0 10) (20 10)`, which make
     a rectangle with one gap of 1 mm. Record 11 is at `(5 5)`.
   - Right: the two ends are joined, and 11 gets 200 m² with exit code 0. That's what the mirror image
     gets, and the same file with `--tolerance 0.001`.
   - Seen: "this segment runs into" the tiny one, which it doesn't touch in the file, and no parcel is
     written. `--tolerance 0.01` doesn't help. As in the first review's bugs 1 and 2, the program keeps
     to NOTES.md's "Ends take turns".
3. **An overlap of exactly the allowed size is sometimes refused.** It takes very round numbers.
   - Input: one line, with the arc from `(0 0)` through `(3.5 -0.05)` to `(126.025 122.475)`, and then
     straights to `(136 0)` and `(0 0)`. Record 11 is at `(126 1)`. The arc's centre is `(3.5 122.475)`
     and its radius 122.525, so it overlaps the last straight by exactly 0.050.
   - Right: 11 gets 3826.2845 m², since the model says `WITHOUT OVERLAPS > 0.050`.
   - Seen: a crossing is reported, and no parcel is written. Of 20 such arcs with that same overlap,
     7 were refused. With `> 0.050000001` in the model, this one is written.

### For the owner to decide
These follow README.md, but could hurt a user.
- **A mistyped coordinate can give a wrong parcel with exit code 0.** In example/village.itf, make the
  corner `2600080.000 1200040.000` start with `26000080.000`, far outside the model's range. Parcel 102
  is written with 468,001,320 m² in place of 1,320, and nothing is reported.
- **A parcel can have no number, or another's, with exit code 0.** In that file, `@` for record 11's
  mandatory `Liegenschaft_von` isn't reported, although a broken reference would be. Nor are two
  parcels numbered 102, against `IDENT Nummer`, or the date that's written as `2024-13-99`.
- **One Latin-1 byte garbles a UTF-8 file's text in silence,** even if it's in the SCNT description.
  `Mühle` is then written as `MÃ¼hle`.
- **A loose line that touches the middle of a side from outside costs the parcel and its neighbour.**
  Take two 40 m squares with their south-west corners at `(0 0)` and `(0 40)`, and the line
  `(-10 20) (0 20)`. That counts as a crossing, so neither is written, although the second is 20 m
  away. Rule 7, and NOTES.md's "An area that it only touches from outside is written", seem to promise
  both. Both are written if the line ends at `(0 0)`, or stops 1 mm short.
- **A `--layer` whose topic isn't in the transfer** gives no features, no report and exit code 0.

### Tried, with nothing wrong
- 5,000 random models and transfers, with every property compared with a known answer. They had nested
  enumerations, domains that hide others, references, POLYLINEs, several LINEATTRs, their own BLANK,
  UNDEFINED and CONTINUE characters, rows continued after any field, and tables in any order.
- 6,000 plans of nested circles cut into sectors, with radii of 1 m to 1.8 km, half of them with gaps
  at their lines' ends. Each parcel had the right area and number of holes. In the 1,200 where it was
  measured, `geometry` kept within 1 mm of `curves`.
- Input from pipes and /dev/stdin, a folder, a Latin-1 file name, a closed standard output, and a slow,
  full or closed standard error. A report of 100,000 rival points cited them all.
- A road with 100,000 neighbours, a ring given 100,000 times, 100,000 stacked surfaces, 3,000 parcels
  at one point, a surface with 62,500 holes, a parcel with 31,250 open holes, and a town of 40,000
  parcels with 800 line ends at the origin. Each took under 3 seconds.
