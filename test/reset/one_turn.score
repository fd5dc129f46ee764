tick  near arm  far arm   audience   | under cups  turntable  hidden moves
   0                      /#\  _     | ...  _      . B (. .)
   1                      /#\  _     | ...  _      B . (. .)  turn left
   2                      /#\  _     | ...  _      B . (. .)  1 opens
   3                      /#\  _     | B..  _      . . (. .)  1 raises
   4  reach 1             /#\  _     | B..  _      . . (. .)  1 shuts
-- line 4: lift 1 blue (after a wait of 3 ticks)
   5  raise 1             B..  _     | B..  _      . . (. .)
   6  show 1              B..  _     | B..  _      . . (. .)
   7  show 1              B..  _     | B..  _      . . (. .)
   8  lower 1             /#\  _     | B..  _      . . (. .)
   9  rest 1              /#\  _     | B..  _      . . (. .)  1 opens
  10  rest 1              /#\  _     | ...  _      B . (. .)  1 sinks B
  11  rest 1              /#\  _     | ...  _      B . (. .)  1 shuts
-- line 5: lift 1 empty (after a wait of 3 ticks)
  12  raise 1             ...  _     | ...  _      . B (. .)  turn right
  13  show 1              ...  _     | ...  _      . B (. .)
  14  show 1              ...  _     | ...  _      . B (. .)
  15  lower 1             /#\  _     | ...  _      . B (. .)
  16  let go 1            /#\  _     | ...  _      . B (. .)
-- line 6: reset
  17                      /#\  _     | ...  _      . B (. .)

3 gestures in 17 ticks.
Hidden moves run in 8 of them, and hold up the arms for 6.
The search explored 4 states, and at most 3 for one gesture.
