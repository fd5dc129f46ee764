#!/bin/sh
# Shuffles five full cups over three solid spots, and lifts none until the end. That needs no hidden
# move. A million swaps take under a second, but a look ahead to the lift from each would take hours.
set -eu

awk -v swaps="${1:-1000000}" 'BEGIN {
  srand(1)
  print "table trap solid solid trap solid"
  print "turntable empty empty empty empty empty empty empty empty"
  split("red red,blue,green green,yellow,red blue", balls, ",")
  for (spot = 1; spot <= 5; spot++) print "cup", spot, balls[spot]
  for (n = 0; n < swaps; n++) {
    a = 1 + int(rand() * 5)
    b = 1 + (a + int(rand() * 4)) % 5
    print "swap", a, b
    t = balls[a]; balls[a] = balls[b]; balls[b] = t
  }
  for (spot = 1; spot <= 5; spot++) print "lift", spot, balls[spot]
}' > shuffle.cups

"$PROGRAM" shuffle.cups | tail -n 3 | tee summary
grep -qF 'Hidden moves run in 0 of them, and hold up the arms for 0.' summary
