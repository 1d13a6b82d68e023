#!/bin/sh
# Runs a town far larger than most: SIZE x SIZE blocks of 40 m, with three parcels in each. A block
# has a round hole, and a corner that's cut off by an arc that overlaps the block's south side by a
# few millimetres. Beside the town is one forest, with a clearing for each block. Every arc is
# disputed.
set -eu
size=${SIZE:-60}
model=$(dirname "$0")/../example/village.ili

# With a negative step, the blocks come in the opposite order, and every line runs backward.
town() {
  awk -v size="$size" -v step="$1" '
    function xy(east, north) { return sprintf("%.3f %.3f", 2600000 + x + east, 1200000 + y + north) }
    function line(start, through, end) {
      print "OBJE " ++count " " (through == "" ? "@" : 0) "\nSTPT " (step > 0 ? start : end)
      if (through != "") print "ARCP " through
      print "LIPT " (step > 0 ? end : start) "\nELIN"
    }
    function circle(east) {
      line(xy(east - 5, 25), xy(east, 30), xy(east + 5, 25))
      line(xy(east + 5, 25), xy(east, 20), xy(east - 5, 25))
    }
    function record(point) { print "OBJE " ++records " 1 " point " 1" }
    function go_to(block) { x = 40 * (block % size); y = 40 * int(block / size) }
    BEGIN {
      side = 40 * size
      print "MTID Town\nMODL Village\nTOPI Liegenschaften\nTABL Grundstueck\nOBJE 1 1 @ 0 @\nETAB"
      print "TABL Liegenschaft_Geometrie"
      for (i = 0; i < size * size; i++) {
        go_to(step > 0 ? i : size * size - 1 - i)
        line(xy(0, 0), "", xy(40, 0))
        if (x == 0) line(xy(0, 0), "", xy(0, 40))
        line(xy(0, 0), xy(1, -0.002), xy(40, 10))
        line(xy(40, 0), "", xy(40, 10))
        line(xy(40, 10), "", xy(40, 40))
        if (y + 40 == side) line(xy(0, 40), "", xy(40, 40))
        circle(20)
        circle(side + 70)
      }
      x = side + 50; y = 0
      line(xy(0, 0), "", xy(side, 0)); line(xy(side, 0), "", xy(side, side))
      line(xy(side, side), "", xy(0, side)); line(xy(0, side), "", xy(0, 0))
      print "ETAB\nTABL Liegenschaft"
      record(xy(1, 1))
      for (i = 0; i < size * size; i++) {
        go_to(i)
        record(xy(25.001, 25)); record(xy(24.999, 25)); record(xy(39, 1)); record(xy(side + 70, 25))
      }
      print "ETAB\nETOP\nEMOD\nENDE"
    }'
}

town 1 > forward.itf
town -1 > backward.itf
"$PROGRAM" "$model" forward.itf > forward.json
"$PROGRAM" "$model" backward.itf > backward.json
cmp forward.json backward.json

# Every record has its parcel, and together they cover the town and the forest.
cut -c 1-200 forward.json | awk -F '"_area":' -v size="$size" '
  NF > 1 { count++; total += $2 }
  END {
    missing = 2 * (40 * size) ^ 2 - total
    if (count != 4 * size * size + 1 || missing ^ 2 > (count / 20000) ^ 2) {
      print count " parcels, and " missing " square metres missing"
      exit 1
    }
  }'

# Line attributes add one property, in which just the arcs are disputed.
"$PROGRAM" "$model" backward.itf --line-attributes > marked.json
sed 's/,"Geometrie.Linienart":[^}]*//' marked.json | cmp - forward.json
grep -oE 'CIRCULARSTRING\(|\([0-9]' forward.json | sed 's/^C.*/"streitig"/; s/^(.*/null/' > expected
grep -o '"Geometrie.Linienart":[^}]*' marked.json | grep -oE 'null|"streitig"' | cmp - expected
