# Notes

## Open questions about the spec
SPEC.md is a brief, so the machine had to be invented. The owner may want to check these choices.

- **Is this the factory's machine?** It has a row of 2 to 5 spots, each solid or with a trapdoor, a turntable of up to 8 pockets, cups that hide up to 3 balls, and 4 colors of ball. Those sizes are what fits in one 64-bit state.
- **How are the arms mounted?** Each has its own rail, one in front of the row and one behind it. So they can pass each other, and the only space that they share is over the spots.
- **How long does each motion take?** Every motion is taken to last one tick.
- **How small is a small search?** It's taken to mean one short search for each gesture, whose size doesn't grow with the script. The price is that the show as a whole isn't always the shortest possible.
- **May a cup keep its balls while it's shuffled over a solid spot?** It's emptied first unless it's lifted there, so that no choice ever has to be undone. The audience waits for that: two swaps of a cup with three balls can stand still for 22 of their show's 38 ticks. Keeping the balls that no other cup needs would take a longer look ahead.
- **Does every ball need a pocket?** A setup with more balls than pockets is refused as malformed, even if its script would never move one. Allowing it would let the search run into dead ends.
- **Which line should be blamed when two need the same ball?** If a cup takes a ball to a solid spot for a later lift, the lift in between that lacks it is blamed. The message says that the ball is stuck, but not which later line it's kept for.
- **Should `--play` end quietly when its reader goes away?** It reports that and exits with 3, while the score and the pictures end with 141.

## Rules that must always hold
1. Every ball is always in exactly one place.
2. Each time a cup is lifted, the spectators see what the script says.
3. A trapdoor opens only while a cup hides it.
4. The two arms never occupy the same space.
5. The turntable never turns while a trapdoor is open, and no pocket or cup is overfilled.
6. A script is refused only if it's malformed, or the machine really can't perform it.
7. The search stays small, however long the script is.

## Other rules that a user would notice
- Gestures happen one after another, in the script's order. Only an arm's approach overlaps the gesture before.
- The near arm starts at the first spot and the far arm at the last. A gesture goes to the arm that's ready for it sooner, then to the one that travels less, and then to the near arm. A wait for hidden moves doesn't count, so the nearer arm may be passed over though it would have been in time.
- A lift takes 4 ticks and a tap 3. A slide or a swap takes 2, and 1 more for each spot that it moves.
- A ball takes 3 ticks to pass a trapdoor: opening, moving and shutting. Several trapdoors can work at once, and one stays open if a second ball follows at once.
- A trapdoor may work under a cup that's being tapped or held, but not in any tick when the cup is being raised, lowered, pulled or pushed.
- A cup that goes to a solid spot, and isn't lifted before it's back on a trapdoor, is emptied first.
- A refusal for want of balls names one color, and counts it in all of the lift's cups that are on trapdoors. A cup on a solid spot is counted on its own, when it's loaded.
- The order of the colors in a `lift` doesn't matter, and balls of one color are interchangeable.
- The output is the same on any number of cores. The summary counts only the searches whose routes are used, and not those from a guess that was corrected.
- Balls are drawn in color only when the output is a terminal.
- A closed output pipe ends the tool quietly with 141, except under `--play`, which reports it and exits with 3.
