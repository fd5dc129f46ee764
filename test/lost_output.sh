#!/bin/sh
# Gives the built program outputs that can't be written, and checks how it ends.
set -eu

here=$(dirname "$0")
cp "$here/../tricks/vanish.cups" short.cups
awk -v gestures=15000 -f "$here/fair_day.awk" > hour.cups
awk -v gestures=150000 -f "$here/fair_day.awk" > day.cups

# Its arguments are the exit code, all that's said on standard error, and a command.
expect_end() {
  expected="$1 $2"
  shift 2
  code=0
  said=$("$@" 2>&1) || code=$?
  [ "$code $said" = "$expected" ] || { echo "$*: expected $expected, but got $code $said"; exit 1; }
}

to_full_disk() { "$PROGRAM" "$@" > /dev/full; }
to_read_only_file() { "$PROGRAM" "$@" 1< short.cups; }
to_file_of_blocks() (ulimit -f "$1"; shift; "$PROGRAM" "$@" > out)
to_closed_pipe() {
  { "$PROGRAM" "$@" && echo 0 > code || echo $? > code; } | true
  return "$(cat code)"
}

lost='cups: the output is incomplete: "standard output":'
for script in short.cups hour.cups day.cups; do
  for option in '' --pictures --play; do
    expect_end 3 "$lost the disk is full" to_full_disk $option $script
    expect_end 3 "$lost the system reported an error" to_read_only_file $option $script
    expect_end 3 "$lost it's too large" to_file_of_blocks 1 $option $script
  done
done

# These fail well into the show.
for blocks in 1001 100001; do
  expect_end 3 "$lost it's too large" to_file_of_blocks $blocks day.cups
  expect_end 3 "$lost it's too large" to_file_of_blocks $blocks --pictures day.cups
done

expect_end 3 "$lost the disk is full" to_full_disk --help

expect_end 141 '' to_closed_pipe day.cups
expect_end 3 "$lost it's closed" to_closed_pipe --play day.cups
