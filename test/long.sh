#!/bin/sh
# Stages a long, hard script on the largest machine, and checks the rules again from the printed
# score alone. Its one argument is the number of gestures.
set -eu
gestures=${1:-10000}

# Most gestures show six of the eight balls, freshly shuffled, under two of the five cups.
awk -v gestures="$gestures" 'BEGIN {
  srand(1)
  print "table trap trap trap trap trap"
  print "turntable red red blue blue green green yellow yellow"
  for (spot = 1; spot <= 5; spot++) print "cup", spot, "empty"
  split("red red blue blue green green yellow yellow", ball)
  for (n = 0; n < gestures; n++) {
    for (i = 8; i > 1; i--) { j = 1 + int(rand() * i); t = ball[i]; ball[i] = ball[j]; ball[j] = t }
    a = 1 + int(rand() * 5)
    b = 1 + (a + int(rand() * 4)) % 5
    if (n % 5 == 4) print "swap", a, b
    else print "lift", a, ball[1], ball[2], ball[3], "and", b, ball[4], ball[5], ball[6]
  }
}' > long.cups

"$PROGRAM" long.cups > score
tail -n 3 score

awk -v gestures="$gestures" '
function wrong(why) { print "row " NR ": " why ": " $0; failed = 1; exit 1 }
function count(text, letter) { return gsub(letter, "", text) }
function seen(spot) { return substr($0, audience + 4 * (spot - 1), 3) }
function check_reveal(spot, wanted,  i) {
  for (i = 1; i <= 4; i++)
    if (count(seen(spot), letter[i]) != count(wanted, letter[i])) wrong("a wrong reveal")
}
function initials(at) {
  return toupper(substr(word[at], 1, 1) substr(word[at + 1], 1, 1) substr(word[at + 2], 1, 1))
}
function hand_spot(text) { return text ~ /^(go|tow) to|^ / ? 0 : substr(text, match(text, /[1-5]/), 1) }

BEGIN { split("R B G Y", letter) }
NR == FNR { script[NR] = $0; next }
FNR == 1 { near = index($0, "near arm"); far = index($0, "far arm"); audience = index($0, "audience"); next }
/^-- line/ { begun++; split(script[$3 + 0], word); is_lift = word[1] == "lift"; next }
/^The search/ { sub(",", "", $9); if ($9 + 0 > 3000) wrong("a large search") }
!/\|/ { next }
{
  workings = substr($0, index($0, "|"))
  hidden = substr(workings, index(workings, ")"))
  balls = workings
  gsub(/sinks ./, "", balls)
  for (i = 1; i <= 4; i++) if (count(balls, letter[i]) != 2) wrong("a ball is lost or doubled")

  if (is_lift) { check_reveal(word[2], initials(3)); check_reveal(word[7], initials(8)); is_lift = 0 }

  for (spot = 1; spot <= 5; spot++)
    if (index(hidden, " " spot " ") && seen(spot) != "/#\\") wrong("a trapdoor is open in view")

  near_spot = hand_spot(substr($0, near, 10))
  if (near_spot && near_spot == hand_spot(substr($0, far, 10))) wrong("the arms collide")
}
END { if (!failed && begun != gestures) wrong("a gesture is missing") }
' long.cups score
