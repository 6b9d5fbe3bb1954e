#!/bin/sh
# Runs yards whose curved roads only just clear each other. Each has to be answered within 10 s.
set -eu

settings='clearance 0.6
end-margin 5
car length 10.9 width 3.3 bogies 7
locomotive length 22.6 width 3.1 bogies 14.2'

# Takes a name for the tracks on standard input, and how many cars each siding holds.
expect_cars() {
  { echo "$settings"; cat; } > close.yard
  timeout 10 "$PROGRAM" close.yard --svg close.svg > out ||
    { echo "$1: exit code $?, where 124 is for taking too long"; exit 1; }
  cars=$(sed -n 's/.*  \([0-9]*\) cars*\( .*\)*$/\1/p' out | paste -sd ' ' -)
  [ "$cars" = "$2" ] || { echo "$1: expected room for $2 cars, but got $cars"; exit 1; }
}

# Prints curves around one center. It takes their angle, and then each one's radius.
concentric() {
  angle=$1
  shift
  for radius in "$@"; do
    echo "siding R$radius at 0 -$radius heading 0 locomotives 2"
    echo "curve left radius $radius angle $angle"
  done
}

concentric 270 300 303.95 | expect_cars 'two tight curves' '124 126'
grep -q ' 5 to 1408.7 m ' out
grep -q ' 5 to 1427.3 m ' out
concentric 86 2000 2003.907 | expect_cars 'two long curves' '270 270'
concentric 180 $(seq 190 4 234) | expect_cars 'twelve half circles' '0 0 0 0 0 0 0 0 0 60 61 62'
