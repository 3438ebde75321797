#!/bin/sh
# Runs the timings in tests/timing/. They need a built program, since tests aren't optimized and
# their clock is simulated.
set -eu

mkdir -p tmp
stet build tests/timing/main.stet -o tmp/timing

tmp/timing thirty_things
tmp/timing any_order
for case in middle_last shuffled rename opposite_rename two_to_three; do
  timeout 10 tmp/timing $case || { echo "$case was wrong, or took over 10 s."; exit 1; }
done
