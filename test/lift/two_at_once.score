tick  near arm  far arm   audience    | under cups   turntable  hidden moves
   0                      /#\ /#\  _  | G.. ...  _   R B .
   1            go to 2   /#\ /#\  _  | G.. ...  _   R B .      1 opens, 2 opens
   2                      /#\ /#\  _  | RG. B..  _   . . .      1 raises, 2 raises
   3                      /#\ /#\  _  | R.. B..  _   G . .      1 sinks G, 2 shuts
   4  reach 1   reach 2   /#\ /#\  _  | R.. B..  _   G . .      1 shuts
-- line 5: lift 1 red and 2 blue (after a wait of 2 ticks)
   5  raise 1   raise 2   R.. B..  _  | R.. B..  _   G . .
   6  show 1    show 2    R.. B..  _  | R.. B..  _   G . .
   7  show 1    show 2    R.. B..  _  | R.. B..  _   G . .
   8  lower 1   lower 2   /#\ /#\  _  | R.. B..  _   G . .
   9  let go 1  let go 2  /#\ /#\  _  | R.. B..  _   G . .

1 gesture in 9 ticks.
Hidden moves run in 4 of them, and hold up the arms for 2.
The search explored 12 states, and at most 12 for one gesture.
