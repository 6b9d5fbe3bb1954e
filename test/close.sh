#!/bin/sh
# Runs yards whose curved roads only just clear each other. Each has to be answered within 10 s.
set -eu

settings='clearance 0.6
end-margin 5
car length 10.9 width 3.3 bogies 7
locomotive length 22.6 width 3.1 bogies 14.2'

# Takes a name for the tracks on standard input, and a pattern for the cars that each siding holds.
expect_cars() {
  { echo "$settings"; cat; } > close.yard
  timeout 10 "$PROGRAM" close.yard --svg close.svg > out ||
    { echo "$1: exit code $?, where 124 is for taking too long"; exit 1; }
  cars=$(sed -n 's/.*  \([0-9]*\) cars*\( .*\)*$/\1/p' out | paste -sd ' ' -)
  echo "$cars" | grep -qx "$2" || { echo "$1: expected room for $2 cars, but got $cars"; exit 1; }
}

# Prints curves around one center. It takes their angle, and then each one's radius.
concentric() {
  angle=$1
  shift
  for radius in "$@"; do
    echo "siding R$radius at 0 -$radius heading 0 locomotives 2"
    echo "curve left radius $radius angle $angle"
  done
}

concentric 270 300 303.95 | expect_cars 'two tight curves' '124 126'
grep -q ' 5 to 1408.7 m ' out
grep -q ' 5 to 1427.3 m ' out
concentric 86 2000 2003.907 | expect_cars 'two long curves' '270 270'
concentric 180 $(seq 190 4 234) | expect_cars 'twelve half circles' '0 0 0 0 0 0 0 0 0 60 61 62'

# Prints two roads, each of 50 curves of about 20 m. It takes the first one's radius, the spacing
# and the shape. A broken road has a tiny straight after each curve, and a winding one changes
# sides.
side_by_side() {
  awk -v radius="$1" -v spacing="$2" -v shape="$3" 'BEGIN {
    for (road = 0; road < 2; road++) {
      printf "siding R%d at 0 %.3f heading 0 locomotives 2\n", road, 10 - road * spacing
      for (piece = 0; piece < 50; piece++) {
        turn = shape == "winding" && int(piece / 5) % 2 ? -1 : 1
        printf "curve %s radius %.3f angle %.3f\n",
          (turn > 0 ? "left" : "right"), radius + turn * road * spacing, 1146 / radius
        if (shape == "broken") print "straight 0.1"
      }
    }
  }'
}

# Each row has the least spacing that clears, and the cars that fit at a millimeter less.
while read -r shape radius spacing too_close; do
  side_by_side $radius $spacing $shape | expect_cars "$shape $radius $spacing" '8[6-8] 8[6-8]'
  less=$(awk "BEGIN { print $spacing - 0.001 }")
  side_by_side $radius $less $shape | expect_cars "$shape $radius $less" "$too_close"
done <<END
even      200  4.021  0 0
even      500  3.930  0 0
even     2000  3.907  0 0
even    30000  3.900  0 0
broken    200  4.020  0 0
broken    500  3.930  0 0
broken   2000  3.907  0 0
broken  30000  3.900  0 0
winding   200  4.086  9 9
winding   500  3.935  6 7
winding  2000  3.909  6 6
winding 30000  3.901  6 6
END
