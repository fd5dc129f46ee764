#!/bin/sh
# Stages a long day on the largest machine with a glass cup, and checks from the printed score alone
# what the audience sees. Its one argument is the number of gestures.
set -eu

# The other cups are drawn afresh for each lift, and only cross the solid spot.
awk -v gestures="${1:-30000}" 'BEGIN {
  srand(1)
  print "table trap trap solid trap trap"
  print "turntable red blue green green yellow yellow empty empty"
  glass = 3
  for (spot = 1; spot <= 5; spot++) print "cup", spot, spot == glass ? "glass red blue" : "empty"
  split("empty,red,blue,red blue,green green yellow,red yellow yellow", shown, ",")
  for (n = 1; n <= gestures; n++) {
    a = 1 + int(rand() * 5)
    b = 1 + (a + int(rand() * 4)) % 5
    if (n % 50 == 0) {
      if (glass != 3) print "swap", glass, 3
      glass = 3
      print "reset"
    } else if (rand() < 0.4 || (a == 3 && glass != 3)) {
      print "swap", a, b
      glass = glass == a ? b : glass == b ? a : glass
    } else print "lift", a, a == glass ? "red blue" : shown[1 + int(rand() * 6)]
  }
}' > glass.cups

"$PROGRAM" glass.cups > score
tail -n 3 score

awk '
function wrong(why) { print "row " NR ": " why ": " $0; exit 1 }
function cell(start, spot) { return substr($0, start + 4 * (spot - 1), 3) }

NR == 1 { near = index($0, "near arm"); audience = index($0, "audience"); under = index($0, "under"); glass = 3; next }
!/\|/ { next }
{
  split("", is_lifted)
  for (side = 1; side <= 2; side++) {
    split(substr($0, near + 10 * (side - 1), 10), arm)
    if (arm[1] == "raise" || arm[1] == "show") is_lifted[arm[2]] = 1
    if (arm[1] == "pull" && arm[2] == glass) { glass = 0; tower = side }
    if (arm[1] == "push" && side == tower) { glass = arm[2]; tower = 0 }
  }

  for (spot = 1; spot <= 5; spot++) {
    held = cell(under, spot)
    in_view = spot == glass || spot in is_lifted || held == " _ "
    if (cell(audience, spot) != (in_view ? held : "/#\\")) wrong("the audience sees the wrong thing")
    if (spot == glass && held != "RB.") wrong("the glass cup has changed")
    if (in_view && index(substr($0, index($0, ")")), " " spot " ")) wrong("a trapdoor is open in view")
  }
}
' score
