#!/bin/sh
# Tests the output and exit codes of the built program, $PROGRAM. It runs in an empty folder.
set -eu

# Runs a command, saves what it prints in the files out and err, and checks its exit code.
expect_exit() {
  expected_code=$1
  shift
  code=0
  "$@" > out 2> err || code=$?
  if [ "$code" != "$expected_code" ]; then
    echo "$*: expected exit code $expected_code, but got $code: $(cat err)"
    exit 1
  fi
}

expect_text() {
  grep -qF -- "$2" "$1" || { echo "expected '$2' in $1, but got: $(cat "$1")"; exit 1; }
}

cat > loop.yard <<END
clearance 0.5
end-margin 3
car length 11 width 3.3 bogies 7
locomotive length 22 width 3.1 bogies 14
track Main at 0 0 heading 0
  switch W facing left radius 200 angle 10
  straight 400
  switch E trailing left radius 200 angle 10
siding Loop from W locomotives 2
  curve right radius 200 angle 10
  straight adjustable
  curve right radius 200 angle 10
  join E
END
expect_exit 0 "$PROGRAM" loop.yard --svg plan.svg
expect_text plan.svg 'Loop: 31 cars + 2 locomotives'
expect_text out '331.072 m'
expect_text out '31 cars + 2 locomotives'

sed 's/adjustable/330/' loop.yard > gap.yard
expect_exit 1 "$PROGRAM" - < gap.yard
expect_text out 'GAP 1.072 m'

# The plan never replaces the yard file, however either of them is named. An older plan, it does.
cp loop.yard kept.yard
ln -s kept.yard soft
ln kept.yard hard
for yard in kept.yard soft hard /dev/stdin -; do
  for plan in kept.yard "$PWD/kept.yard" soft hard; do
    expect_exit 2 "$PROGRAM" $yard --svg "$plan" < kept.yard
    expect_text err 'would overwrite the yard file'
    cmp loop.yard kept.yard
  done

  echo '<svg/>' > other
  expect_exit 0 "$PROGRAM" $yard --svg other < kept.yard
  cmp plan.svg other
done

# Nor does it replace another yard's file.
for plan in kept.yard "$PWD/kept.yard" soft hard; do
  expect_exit 2 "$PROGRAM" --svg "$plan" gap.yard
  expect_text err "--svg would overwrite $plan,"
  test ! -s out
  cmp loop.yard "$plan"
done

# A pipe, a device and a stream are written to, whatever has gone before.
mkfifo pipe
timeout 60 cat pipe > from-pipe &
expect_exit 0 timeout 60 "$PROGRAM" loop.yard --svg pipe
wait
cmp plan.svg from-pipe
expect_exit 0 "$PROGRAM" loop.yard --svg /dev/null
for stream in /dev/stdout /dev/stderr /dev/fd/1 /dev/fd/2; do
  echo earlier > log
  "$PROGRAM" loop.yard --svg $stream >> log 2>&1
  echo earlier | cat - plan.svg out | cmp - log
done

cat loop.yard | expect_exit 0 "$PROGRAM" - --svg piped.svg
cmp plan.svg piped.svg

expect_exit 2 "$PROGRAM" missing
expect_text err 'no such file or folder'

expect_exit 0 "$PROGRAM" --help
expect_text out usage
