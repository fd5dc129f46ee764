tick  near arm  far arm   audience        | under cups       turntable  hidden moves
   0                       _  /#\  _  G.. |  _  ...  _  G..  R B . .
   1  go to 2              _  /#\  _  G.. |  _  ...  _  G..  B . . R    turn left
   2  reach 2              _  /#\  _  G.. |  _  ...  _  G..  B . . R
-- line 5: slide 2 1
   3  pull 2               _   _   _  G.. |  _   _   _  G..  B . . R
   4  tow to 1             _   _   _  G.. |  _   _   _  G..  B . . R
   5  push 1              /#\  _   _  G.. | ...  _   _  G..  B . . R
   6  rest 1              /#\  _   _  G.. | ...  _   _  G..  B . . R    1 opens
   7  rest 1              /#\  _   _  G.. | B..  _   _  G..  . . . R    1 raises
   8  rest 1              /#\  _   _  G.. | B..  _   _  G..  . . . R    1 shuts
-- line 6: lift 1 blue (after a wait of 3 ticks)
   9  raise 1             B..  _   _  G.. | B..  _   _  G..  . . . R
  10  show 1              B..  _   _  G.. | B..  _   _  G..  . . . R
  11  show 1              B..  _   _  G.. | B..  _   _  G..  . . . R
  12  lower 1             /#\  _   _  G.. | B..  _   _  G..  . . . R
  13  rest 1              /#\  _   _  G.. | B..  _   _  G..  . . . R    1 opens
  14  rest 1              /#\  _   _  G.. | ...  _   _  G..  B . . R    1 sinks B
  15  rest 1              /#\  _   _  G.. | ...  _   _  G..  B . . R    1 shuts
-- line 7: slide 1 2 (after a wait of 3 ticks)
  16  pull 1               _   _   _  G.. |  _   _   _  G..  R B . .    turn right
  17  tow to 2             _   _   _  G.. |  _   _   _  G..  R B . .
  18  push 2    reach 4    _  /#\  _  G.. |  _  ...  _  G..  R B . .
-- line 8: tap 4
  19  let go 2  tap 4      _  /#\  _  G.. |  _  ...  _  G..  R B . .
  20  go to 1   tap 4      _  /#\  _  G.. |  _  ...  _  G..  R B . .
  21            tap 4      _  /#\  _  G.. |  _  ...  _  G..  R B . .
  22            let go 4   _  /#\  _  G.. |  _  ...  _  G..  R B . .
-- line 9: reset
  23                       _  /#\  _  G.. |  _  ...  _  G..  R B . .

5 gestures in 23 ticks.
Hidden moves run in 8 of them, and hold up the arms for 6.
The search explored 4 states, and at most 3 for one gesture.
