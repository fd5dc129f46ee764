tick  near arm  far arm   audience   | under cups  turntable  hidden moves
   0                      /#\  _     | ...  _      R .
   1                      /#\  _     | ...  _      R .        1 opens
   2                      /#\  _     | R..  _      . .        1 raises
   3  reach 1             /#\  _     | R..  _      . .        1 shuts
-- line 4: lift 1 red (after a wait of 2 ticks)
   4  raise 1             R..  _     | R..  _      . .
   5  show 1              R..  _     | R..  _      . .
   6  show 1              R..  _     | R..  _      . .
   7  lower 1             /#\  _     | R..  _      . .
-- line 5: slide 1 2
   8  pull 1               _   _     |  _   _      . .        near tows R
   9  tow to 2             _   _     |  _   _      . .        near tows R
  10  push 2               _  /#\    |  _  R..     . .
-- line 6: slide 2 1
  11  pull 2               _   _     |  _   _      . .        near tows R
  12  tow to 1             _   _     |  _   _      . .        near tows R
  13  push 1              /#\  _     | R..  _      . .
  14  let go 1            /#\  _     | R..  _      . .        1 opens
  15                      /#\  _     | ...  _      R .        1 sinks R
  16                      /#\  _     | ...  _      R .        1 shuts
-- line 7: reset (after a wait of 2 ticks)
  17                      /#\  _     | ...  _      R .
  18  reach 1             /#\  _     | ...  _      R .
-- line 8: lift 1 empty
  19  raise 1             ...  _     | ...  _      R .
  20  show 1              ...  _     | ...  _      R .
  21  show 1              ...  _     | ...  _      R .
  22  lower 1             /#\  _     | ...  _      R .
  23  let go 1            /#\  _     | ...  _      R .

5 gestures in 23 ticks.
Hidden moves run in 6 of them, and hold up the arms for 4.
The search explored 1 state, and at most 1 for one gesture.
