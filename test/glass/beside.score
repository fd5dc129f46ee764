tick  near arm  far arm   audience   | under cups  turntable  hidden moves
   0                      /#\ B..    | R.. B..     . .
   1  reach 1             /#\ B..    | R.. B..     . .
-- line 5: lift 1 red
   2  raise 1             R.. B..    | R.. B..     . .
   3  show 1              R.. B..    | R.. B..     . .
   4  show 1              R.. B..    | R.. B..     . .
   5  lower 1   reach 2   /#\ B..    | R.. B..     . .
-- line 6: tap 2
   6  rest 1    tap 2     /#\ B..    | R.. B..     . .        1 opens
   7  rest 1    tap 2     /#\ B..    | ... B..     R .        1 sinks R
   8  rest 1    tap 2     /#\ B..    | ... B..     R .        1 shuts
-- line 7: lift 1 empty
   9  raise 1   let go 2  ... B..    | ... B..     R .
  10  show 1              ... B..    | ... B..     R .
  11  show 1              ... B..    | ... B..     R .
  12  lower 1             /#\ B..    | ... B..     R .
  13  let go 1            /#\ B..    | ... B..     R .

3 gestures in 13 ticks.
Hidden moves run in 3 of them, and hold up the arms for 0.
The search explored 1 state, and at most 1 for one gesture.
