#!/bin/sh
# Runs the built program, $PROGRAM, on the example. It starts in an empty folder.
set -eu
example=$(dirname "$0")/../example

# Runs the program with its output sent to the given file, and checks its exit code.
expect_exit() {
  expected_code=$1
  output=$2
  shift 2
  code=0
  "$PROGRAM" "$@" > "$output" 2> err || code=$?
  if [ "$code" != "$expected_code" ]; then
    echo "$*: expected exit code $expected_code, but got $code: $(cat err)"
    exit 1
  fi
}

expect_text() {
  grep -qF -- "$2" "$1" || { echo "expected '$2' in $1, but got: $(cat "$1")"; exit 1; }
}

expect_exit 0 out "$example/village.ili" "$example/village.itf"
expect_text out '"_id":"11","_area":1801.0197,'

expect_exit 0 out "$example/village.ili" "$example/village.itf" --line-attributes
expect_text out '"Geometrie.Linienart":[[null,"streitig",null,null],["unvollstaendig","unvollstaendig"]]}'
expect_text out '"Geometrie.Linienart":[[null,null,null,"streitig"]]}'
expect_text out '"Geometrie.Linienart":[["unvollstaendig","unvollstaendig"]]}'

expect_exit 0 out "$example/rights.ili" "$example/rights.itf"
expect_text out '"_id":"11","_area":1600.0000,'
expect_text out '"_id":"21","_area":200.0000,"Nummer":"901","Art":"Baurecht"}'

sed 's/2600049.999/2600050.000/' "$example/village.itf" > edge.itf
expect_exit 1 out "$example/village.ili" edge.itf
expect_text err 'edge.itf:40: the reference point of record 11 at (2600050 1200020) is on a boundary'

expect_exit 2 out "$example/village.ili" missing
expect_text err 'no such file or folder'

if [ -e /dev/full ]; then
  expect_exit 3 /dev/full "$example/village.ili" "$example/village.itf"
  expect_text err 'the output is incomplete'
fi

expect_exit 0 out --help
expect_text out usage
