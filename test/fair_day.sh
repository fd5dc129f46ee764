#!/bin/sh
# Stages a fair day's routine of 150,000 gestures. The checksum is that of the score which the
# program printed before it was tuned.
set -eu

awk -v gestures=150000 -f "$(dirname "$0")/fair_day.awk" > day.cups
"$PROGRAM" day.cups > score
tail -n 3 score
[ "$(cksum < score)" = "2254435987 116246317" ] || { echo "the score has changed"; exit 1; }
