tick  near arm  far arm   audience   | under cups  turntable  hidden moves
   0                      /#\  _     | R..  _      . .
   1  reach 1             /#\  _     | R..  _      . .        1 opens
-- line 5: tap 1
   2  tap 1               /#\  _     | ...  _      R .        1 sinks R
   3  tap 1               /#\  _     | ...  _      R .        1 shuts
   4  tap 1               /#\  _     | ...  _      R .
-- line 6: lift 1 empty
   5  raise 1             ...  _     | ...  _      R .
   6  show 1              ...  _     | ...  _      R .
   7  show 1              ...  _     | ...  _      R .
   8  lower 1             /#\  _     | ...  _      R .
   9  let go 1            /#\  _     | ...  _      R .        1 opens
  10                      /#\  _     | R..  _      . .        1 raises
  11                      /#\  _     | R..  _      . .        1 shuts
-- line 7: reset (after a wait of 2 ticks)
  12                      /#\  _     | R..  _      . .
  13  reach 1             /#\  _     | R..  _      . .
-- line 8: lift 1 red
  14  raise 1             R..  _     | R..  _      . .
  15  show 1              R..  _     | R..  _      . .
  16  show 1              R..  _     | R..  _      . .
  17  lower 1             /#\  _     | R..  _      . .
  18  let go 1            /#\  _     | R..  _      . .
-- line 9: reset
  19                      /#\  _     | R..  _      . .

5 gestures in 19 ticks.
Hidden moves run in 6 of them, and hold up the arms for 2.
The search explored 1 state, and at most 1 for one gesture.
