#!/bin/sh
# Gives the built program outputs that can't be written, and checks how it ends.
set -eu

awk -v gestures=150000 -f "$(dirname "$0")/fair_day.awk" > day.cups

# Its arguments are the exit code, all that's said on standard error, and a command.
expect_end() {
  expected="$1 $2"
  shift 2
  code=0
  said=$("$@" 2>&1) || code=$?
  [ "$code $said" = "$expected" ] || { echo "$*: expected $expected, but got $code $said"; exit 1; }
}

to_full_disk() { "$PROGRAM" "$@" > /dev/full; }

lost='cups: the output is incomplete: "standard output":'
expect_end 3 "$lost the disk is full" to_full_disk day.cups
