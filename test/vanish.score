tick  near arm  far arm   audience   | under cups  turntable  hidden moves
   0                      /#\ /#\    | R.. ...     . . (.)
   1  reach 1             /#\ /#\    | R.. ...     . . (.)
-- line 7: lift 1 red
   2  raise 1             R.. /#\    | R.. ...     . . (.)
   3  show 1              R.. /#\    | R.. ...     . . (.)
   4  show 1              R.. /#\    | R.. ...     . . (.)
   5  lower 1             /#\ /#\    | R.. ...     . . (.)
-- line 8: tap 1
   6  tap 1               /#\ /#\    | R.. ...     . . (.)    1 opens
   7  tap 1               /#\ /#\    | ... ...     R . (.)    1 sinks R
   8  tap 1               /#\ /#\    | ... ...     R . (.)    1 shuts
-- line 9: lift 1 empty
   9  raise 1             ... /#\    | ... ...     . R (.)    turn right
  10  show 1              ... /#\    | ... ...     . R (.)    2 opens
  11  show 1              ... /#\    | ... R..     . . (.)    2 raises
  12  lower 1   reach 2   /#\ /#\    | ... R..     . . (.)    2 shuts
-- line 10: lift 2 red
  13  let go 1  raise 2   /#\ R..    | ... R..     . . (.)
  14            show 2    /#\ R..    | ... R..     . . (.)
  15            show 2    /#\ R..    | ... R..     . . (.)
  16            lower 2   /#\ /#\    | ... R..     . . (.)
  17            let go 2  /#\ /#\    | ... R..     . . (.)

4 gestures in 17 ticks.
Hidden moves run in 7 of them, and hold up the arms for 0.
The search explored 4 states, and at most 3 for one gesture.
