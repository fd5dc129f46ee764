# Notes

## Open questions about the spec
SPEC.md is a brief, so the machine had to be invented. The owner may want to check these choices.

- **Is this the factory's machine?** It has a row of 2 to 5 spots, each solid or with a trapdoor, a turntable of up to 8 pockets, cups that hide up to 3 balls, and 4 colors of ball. Those sizes are what fits in one 64-bit state.
- **How are the arms mounted?** Each has its own rail, one in front of the row and one behind it. So they can pass each other, and the only space that they share is over the spots.
- **How long does each motion take?** Every motion is taken to last one tick.
- **How small is a small search?** It's taken to mean one short search for each gesture, whose size doesn't grow with the script. The price is that the show as a whole isn't always the shortest possible.

## Rules that must always hold
1. Every ball is always in exactly one place.
2. Each time a cup is lifted, the spectators see what the script says.
3. A trapdoor opens only while a cup hides it.
4. The two arms never occupy the same space.
5. The turntable never turns while a trapdoor is open, and no pocket or cup is overfilled.
6. A script is refused only if it's malformed, or the machine really can't perform it.
7. The search stays small, however long the script is.
