tick  near arm  far arm   audience   | under cups  turntable  hidden moves
   0                      /#\  _     | R..  _      . .
   1  reach 1             /#\  _     | R..  _      . .
-- line 4: lift 1 red
   2  raise 1             R..  _     | R..  _      . .
   3  show 1              R..  _     | R..  _      . .
   4  show 1              R..  _     | R..  _      . .
   5  lower 1             /#\  _     | R..  _      . .
-- line 5: tap 1
   6  tap 1               /#\  _     | R..  _      . .        1 opens
   7  tap 1               /#\  _     | ...  _      R .        1 sinks R
   8  tap 1               /#\  _     | ...  _      R .        1 shuts
-- line 6: lift 1 empty
   9  raise 1             ...  _     | ...  _      R .
  10  show 1              ...  _     | ...  _      R .
  11  show 1              ...  _     | ...  _      R .
  12  lower 1             /#\  _     | ...  _      R .
  13  let go 1            /#\  _     | ...  _      R .        1 opens
  14                      /#\  _     | R..  _      . .        1 raises
  15                      /#\  _     | R..  _      . .        1 shuts
-- line 7: reset (after a wait of 2 ticks)
  16                      /#\  _     | R..  _      . .

4 gestures in 16 ticks.
Hidden moves run in 6 of them, and hold up the arms for 2.
The search explored 1 state, and at most 1 for one gesture.
