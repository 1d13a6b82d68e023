#!/bin/sh
# Runs COUNT building rights, which overlap their neighbours. Each is a square of 20 m with a gap to
# close and a round hole, and its lines are far apart in the file. One more has a hole for each ten.
set -eu
count=${COUNT:-50000}
model=$(dirname "$0")/../example/rights.ili

# With a negative step, the lines come in another order, and each runs backward.
town() {
  awk -v count="$count" -v step="$1" '
    function xy(east, north) { return sprintf("%.3f %.3f", 2600000 + x + east, 1200000 + y + north) }
    function line(record, start, tag, middle, end) {
      print "OBJE " ++lines " " record "\nSTPT " (step > 0 ? start : end)
      print tag " " middle "\nLIPT " (step > 0 ? end : start) "\nELIN"
    }
    function half(record, north) { line(record, xy(9.5, 10), "ARCP", xy(10, north), xy(10.5, 10)) }
    BEGIN {
      print "MTID Town\nMODL Rights\nTOPI Liegenschaften\nTABL SelbstRecht_Geometrie"
      for (part = 0; part < 4; part++) for (i = 0; i < count; i++) {
        id = step > 0 ? i : count - 1 - i
        x = 15 * (id % 500); y = 15 * int(id / 500)
        if (part == 0) line(id, xy(0, 0), "LIPT", xy(20, 0), xy(20, 20))
        if (part == 1) line(id, xy(0.001, 0), "LIPT", xy(0, 20), xy(20, 20))
        if (part >= 2) half(id, part == 2 ? 9.5 : 10.5)
        if (part >= 2 && id % 10 == 0) half(count, part == 2 ? 9.5 : 10.5)
      }
      x = y = 0
      line(count, xy(0, 0), "LIPT", xy(50000, 0), xy(50000, 50000))
      line(count, xy(0, 0), "LIPT", xy(0, 50000), xy(50000, 50000))
      print "ETAB\nTABL SelbstRecht"
      for (id = 0; id <= count; id++) print "OBJE " id " " id " 0"
      print "ETAB\nETOP\nEMOD\nENDE"
    }'
}

town 1 > forward.itf
town -1 > backward.itf
"$PROGRAM" "$model" forward.itf > forward.json
"$PROGRAM" "$model" backward.itf > backward.json
cmp forward.json backward.json

# Every record has its surface, in order, and of the right size.
cut -c 1-200 forward.json | awk -F '"_id":"|","_area":' -v count="$count" '
  NF > 1 {
    hole = atan2(0, -1) / 4
    size = $2 < count ? 400 - hole : 50000 ^ 2 - hole * int((count + 9) / 10)
    if ($2 != written++ || ($3 - size) ^ 2 > 0.001 ^ 2) wrong++
  }
  END {
    if (written != count + 1 || wrong) {
      print written " surfaces, of which " wrong + 0 " are wrong"
      exit 1
    }
  }'
