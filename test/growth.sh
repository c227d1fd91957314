#!/bin/sh
# Building takes O(m log m) time, a path, a trip or a list of primary hops then takes time in
# proportion to its hops, and every other call takes constant time. This counts units of work and
# not seconds, so it gives the same answer on any machine.
#
# Each shape is tried at two sizes, one 16 times the other. m log m then grows about 22 times, and
# m squared 256 times.
set -eu

check() {
  report=$(stet eval tests/shapes.tests --cost "use_every_node($1)")
  echo "$report" | awk -v shape="$1" '
    /PANIC/ { panicked = 1 }
    $1 == "cost" { work[++sizes] = $4 }
    END {
      if (panicked || sizes != 2) exit 1
      printf "%s: %.1f times the work\n", shape, work[2] / work[1]
      exit work[2] < 8 * work[1] || work[2] > 24 * work[1]
    }' || { echo "$report"; exit 1; }
}

check 'chain(each(2000, 32000))'
check 'circle(each(2000, 32000))'
check 'chords(each(2000, 32000))'
check 'wheel(each(2000, 32000))'
check 'wheel_from_its_rim(each(2000, 32000))'
check 'spindle(each(2000, 32000))'
check 'windmill(each(2000, 32000))'
check 'grid(each(45, 180))'
check 'complete(each(64, 256))'
