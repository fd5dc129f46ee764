# Notes

## Open questions about the spec
None.

## Rules that must always hold
1. Every ball is always in exactly one place, and no pocket or cup is overfilled.
2. Each time a cup is lifted, the spectators see what the script says. They see into the glass cup wherever it stands, and under another cup only when that's lifted.
3. A trapdoor opens only while a cup hides it, and the turntable never turns while one is open. The glass cup hides nothing, so none opens under it, and its balls never change.
4. The two arms never occupy the same space.
5. A script is refused only if it's malformed, or the machine really can't perform it. So the balls that a cup keeps as it crosses solid spots never cause a refusal, and never count as stuck in one.
6. The search stays small, however long the script is: one short search for each gesture, and one more for each reset.
7. If every lift shows just what its cup would hold had no ball ever passed a trapdoor, and every reset finds each ball in place, the show has no hidden move and no wait.
8. At a reset's tick the machine is exactly as it was at tick 0, with the glass cup on its own spot. What follows has the same rows as if the script began there, apart from tick and line numbers.
9. A reset delays no earlier gesture, except to load a cup for a solid spot, or to order the pockets before the last cup that can hide a trapdoor leaves them. A cup that's on a solid spot at the reset may sink, at an earlier crossing, the balls that the reset won't find under it. That's part of loading it, and so is any wait that follows from it.
10. No gesture is dropped without a word: a script with a line that's split by a carriage return is refused.
11. Output that can't be written, other than to a closed pipe, ends the tool with 3 and the reason, however long the show is.

## Other rules that a user would notice

### Reading a script
- A carriage return splits a line if it has text on both sides. Text is anything but carriage returns, spaces, tabs, form feeds and a byte order mark that's the line's very first character. Any other mark isn't skipped.
- A split is reported before any other fault on its line, and its reason names no character outside ASCII.
- A setup with fewer pockets than balls is malformed, even if its script would never move one. The glass cup's balls count too.
- A second glass cup is reported after any fault in its spot or its balls, and before a want of pockets.
- The order of the colors in a `lift` doesn't matter, and balls of one color are interchangeable.

### Refusals
- **What's blamed.** If a cup takes a ball to a solid spot for a lift, it's the lift that lacks the ball. A lift that would change the glass cup is refused because it's glass, even on a solid spot. A cup that can't be loaded for a reset is found as it leaves its trapdoor, so that's reported before a cup that can't change, even one on a lower spot.
- **What's counted.** A refusal for want of balls names one color, and counts it in all of the lift's cups that are on trapdoors. A cup on a solid spot is counted on its own, when it's loaded. The glass cup's balls count among those that the machine has, but never among those that are needed or stuck.
- **What's named.** It ends with the balls of that color that are out of reach, as in "with 1 in the glass cup and 1 stuck on solid spots for line 7". That line is the stuck cup's first lift of its stay, whether before, on or after the blamed line. Of several such cups, it gives the lowest line. It gives none if all the stuck balls have been on solid spots since the setup or a reset.

### The show
- Gestures happen one after another, in the script's order. Only an arm's approach, or its way home for a reset, overlaps the gesture before. The show as a whole needn't be the shortest possible.
- The near arm starts at the first spot and the far arm at the last. A gesture goes to the arm that's ready for it sooner, then to the one that travels less, and then to the near arm. A wait for hidden moves doesn't count, so the nearer arm may be passed over though it would have been in time.
- Every motion lasts one tick. A lift takes 4 and a tap 3. A slide or a swap takes 2, and 1 more for each spot that it moves.
- A ball takes 3 ticks to pass a trapdoor: opening, moving and shutting. Several trapdoors can work at once, and one stays open if a second ball follows at once.
- A trapdoor may work under a cup that's being tapped or held, but not in any tick when the cup is being raised, lowered, pulled or pushed.
- For a lift or a reset, balls pass a trapdoor only once the cup there has been put down for the last time. They aren't moved before a slide or a swap of that cup, even if there's time.
- A crossing cup keeps only what it still holds as it leaves. A search may have taken a ball from it earlier, while it stood on a trapdoor, for a lift that could have had another cup's.
- Where the pockets are put in order before the last cup leaves the trapdoors, that cup is loaded first, and the search for its load counts in the summary. It waits for the balls' passages, but not for the turns after the last of them, which need no cup.

### Output
- The output is the same on any number of cores. The summary counts only the searches whose routes are used, and not those from a guess that was corrected.
- Balls are drawn in color only when the output is a terminal.
- A closed output pipe ends the tool quietly with 141. Where the caller ignores SIGPIPE, the tool may instead exit with 3 and say that it's closed. Under `--play` it always does that.
