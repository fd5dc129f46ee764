#!/bin/sh
# Stages a fair day's routine of 150,000 gestures, and checks that its score hasn't changed.
set -eu

# Its arguments are the checksum, and any options for awk.
check_day() {
  expected=$1
  shift
  awk -v gestures=150000 "$@" -f "$(dirname "$0")/fair_day.awk" > day.cups
  "$PROGRAM" day.cups > score
  tail -n 3 score
  [ "$(cksum < score)" = "$expected" ] || { echo "the score has changed"; exit 1; }
}

check_day "2856719823 115973715"

# On this day every cup that goes to the solid spot is lifted there, so none is only crossing. A
# change to what a crossing cup keeps may alter the other two checksums, but not this one.
check_day "1552583513 119097209" -v no_crossing=1

# With resets, the row after each one's caption has to be that of tick 0, but for its number.
check_day "2696029625 139299548" -v routine=20
awk '
is_reset || NR == 2 { sub(/^ *[0-9]+/, "") }
NR == 2 { opening = $0 }
is_reset { resets += $0 == opening }
{ is_reset = /^-- line [0-9]+: reset/ }
END { if (resets != 7500) { print "only " resets + 0 " resets are as tick 0"; exit 1 } }
' score
