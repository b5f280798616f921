#!/bin/sh
# Runs the built program, $PROGRAM, on the example.
set -eu

examples=$(dirname "$0")/../examples

# Prints a governor's gap from foresight, in tenths of a percent.
gap() {
  "$PROGRAM" "$examples/wearable.chip" "$examples/music.load" --governor "$1" > report
  sed -n 's/^Gap .*(\(.*\)\.\(.\)%)$/\1\2/p' report
}

set -x
test "$(gap foresight)" -eq 0
test "$(gap predictive)" -lt 50
test "$(gap lightest)" -gt 500
test "$(gap deepest)" -gt 500

# Output that's lost has its own exit code, in the report, the timeline and the table of sources.
if [ -w /dev/full ]; then
  for option in --governor=predictive --timeline --sources; do
    code=0
    "$PROGRAM" "$examples/wearable.chip" "$examples/music.load" $option > /dev/full || code=$?
    test $code -eq 3
  done
fi

# A reader that stops early ends the tool quietly. The timeline is far longer than a pipe holds.
{
  code=0
  "$PROGRAM" "$examples/wearable.chip" "$examples/music.load" --timeline 2> errors || code=$?
  echo $code > code
} | head -n 1
test "$(cat code)" -eq 141
test ! -s errors
