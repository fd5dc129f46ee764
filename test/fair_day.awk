# Writes a fair day's routine that can be performed: awk -v gestures=150000 -f test/fair_day.awk
#
# The machine is the largest, with one solid spot and four cups. A cup's balls are drawn afresh for
# each lift, except on the solid spot, where it keeps those that were drawn as it arrived.
# With -v no_crossing=1, each cup that arrives there is lifted at once, in a gesture of its own.
# With -v routine=20, every 20 gestures are followed by a reset, and any slide that it needs.

# Every awk gets the same numbers from this, which isn't true of rand().
function below(limit) { seed = seed * 48271 % 2147483647; return int(seed / 2147483647 * limit) }

# Shuffles the balls that aren't stuck on the solid spot into pile[1..left].
function shuffle(  i, j, t) {
  left = 0
  for (i = 1; i <= 8; i++) if (!(i in stuck)) pile[++left] = i
  for (i = left; i > 1; i--) { j = 1 + below(i); t = pile[i]; pile[i] = pile[j]; pile[j] = t }
}

# Takes 0 to 3 balls from the pile.
function draw(is_stuck,  count, words) {
  for (count = below(4); count > 0 && left > 0; count--) {
    if (is_stuck) stuck[pile[left]] = 1
    words = words " " color[pile[left--]]
  }
  return words == "" ? " empty" : words
}

function reveal(spot) { return spot (spot == solid ? on_solid : draw(0)) }
function any_cup(other,  spot) {
  do spot = 1 + below(5); while (spot == bare || spot == other)
  return spot
}

# A cup that replaces another on the solid spot is loaded while the other is still there.
function moved(a, b) {
  if (a != solid && b != solid) return
  split("", stuck)
  if (bare == solid) return
  on_solid = draw(1)
  if (no_crossing) print "lift", reveal(solid)
}

function reset(  to) {
  if (bare != solid) { to = bare; bare = solid; print "slide", solid, to; moved(solid, to) }
  print "reset"
}

BEGIN {
  if (!seed) seed = 1
  split("red red blue blue green green yellow yellow", color)
  solid = bare = 3
  print "table trap trap solid trap trap"
  print "turntable red red blue blue green green yellow yellow"
  for (spot = 1; spot <= 5; spot++) if (spot != bare) print "cup", spot, "empty"
  for (n = 0; n < gestures; n++) {
    shuffle()
    kind = below(10)
    a = any_cup(0)
    b = any_cup(a)
    if (kind < 4) print "lift", reveal(a)
    else if (kind < 6) print "lift", reveal(a), "and", reveal(b)
    else if (kind < 8) print "tap", a
    else if (kind < 9) { print "swap", a, b; moved(a, b) }
    else { b = bare; bare = a; print "slide", a, b; moved(a, b) }
    if (routine && (n + 1) % routine == 0) reset()
  }
}
