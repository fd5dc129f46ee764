tick  near arm  far arm   audience   | under cups  turntable  hidden moves
   0                      /#\  _     | R..  _      . .
   1  reach 1             /#\  _     | R..  _      . .        1 opens
-- line 4: tap 1
   2  tap 1               /#\  _     | ...  _      R .        1 sinks R
   3  tap 1               /#\  _     | ...  _      R .        1 shuts
   4  tap 1               /#\  _     | ...  _      R .
-- line 5: lift 1 empty
   5  raise 1             ...  _     | ...  _      R .
   6  show 1              ...  _     | ...  _      R .
   7  show 1              ...  _     | ...  _      R .
   8  lower 1             /#\  _     | ...  _      R .
   9  let go 1            /#\  _     | ...  _      R .

2 gestures in 9 ticks.
Hidden moves run in 3 of them, and hold up the arms for 0.
The search explored 1 state, and at most 1 for one gesture.
