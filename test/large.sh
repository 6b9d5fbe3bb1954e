#!/bin/sh
# Runs a yard of 200 roads, each over 3 km long, with and without allow lines, one with every
# number at its limit, and a siding that's shared by 8,000 trains.
set -eu

settings='clearance 0.6
end-margin 5
car length 10.9 width 3.3 bogies 7
locomotive length 22.6 width 3.1 bogies 14.2'
bend='radius 190 angle 1:8'
roads=200

{
  echo "$settings"
  echo "track Main at 0 0 heading 0"
  echo "switch W0 facing left $bend"
  echo "straight $((roads * 96 + 3300))"
  echo "switch E0 trailing left $bend"
  echo "track Ladder from W0"
  for road in $(seq $roads); do
    printf '%s\n' "straight 24.716" "switch W$road facing right $bend"
  done
  printf '%s\n' "straight 25" "curve right $bend" "straight adjustable" "curve right $bend" "straight 25"
  for road in $(seq $roads -1 1); do
    printf '%s\n' "switch E$road trailing right $bend" "straight 24.716"
  done
  echo "join E0"
  for road in $(seq $roads); do
    printf '%s\n' "siding R$road from W$road locomotives 3" "straight adjustable" "join E$road"
    echo "train T$road on R$road locomotives 3 cars 240"
  done
} > ladder.yard
started=$(date +%s)
"$PROGRAM" ladder.yard --svg ladder.svg > out
plain_seconds=$(($(date +%s) - started))
test "$(grep -c 'Stopping limits' ladder.svg)" = $roads
test "$(grep -c 'fits, with' out)" = $roads

# Each road may block the ladder and every road after it, which is over 20,000 lines. They add
# about a tenth to the time, so the bound leaves plenty for a busy machine.
for road in $(seq $roads); do
  echo "allow R$road to block Ladder"
  seq -f "allow R$road to block R%g" $((road + 1)) $roads
done >> ladder.yard
started=$(date +%s)
"$PROGRAM" ladder.yard --svg ladder.svg > out
test $(($(date +%s) - started)) -le $((3 * plain_seconds + 3))
test "$(grep -c 'fits, with [0-9.]* m to spare$' out)" = $roads
test "$(grep -c 'm blocks Ladder' ladder.svg)" = $((2 * roads))

cat > far.yard <<END
$settings
siding Far at 10000000 -10000000 heading -360 locomotives 100000
  straight 100000
  curve left radius 100000 angle 360
train Long on Far locomotives 100000 cars 100000
END
code=0
"$PROGRAM" far.yard --svg far.svg > out || code=$?
test $code = 1
grep -q 'no room for 100,*000 locomotives' out

# These cars fill a curve of 100 km. One more train then stands on top of them all.
{
  echo "$settings"
  echo "siding Store at 0 0 heading 0 locomotives 0"
  echo "curve left radius 100000 angle 57.3"
  seq -f "train Cut on Store locomotives 0 cars 1 at %g" 12 12 96000
} > shared.yard
"$PROGRAM" shared.yard --svg shared.svg > out
test "$(grep -c 'fits, with' out)" = 8000
test "$(grep -c 'fits, with' shared.svg)" = 8000

echo "train Long on Store locomotives 0 cars 9000 at 5" >> shared.yard
code=0
"$PROGRAM" shared.yard --svg shared.svg > out || code=$?
test $code = 1
test "$(grep -c 'too close to Long' out)" = 8000
