tick  near arm  far arm   audience    | under cups   turntable  hidden moves
   0                      /#\  _   _  | R..  _   _   . . .
   1  reach 1             /#\  _   _  | R..  _   _   . . .
-- line 4: lift 1 red
   2  raise 1             R..  _   _  | R..  _   _   . . .
   3  show 1              R..  _   _  | R..  _   _   . . .
   4  show 1              R..  _   _  | R..  _   _   . . .
   5  lower 1             /#\  _   _  | R..  _   _   . . .
-- line 5: tap 1
   6  tap 1               /#\  _   _  | R..  _   _   . . .      1 opens
   7  tap 1               /#\  _   _  | ...  _   _   R . .      1 sinks R
   8  tap 1               /#\  _   _  | ...  _   _   R . .      1 shuts
-- line 6: slide 1 2
   9  pull 1               _   _   _  |  _   _   _   R . .
  10  tow to 2             _   _   _  |  _   _   _   R . .
  11  push 2               _  /#\  _  |  _  ...  _   R . .
-- line 7: slide 2 3
  12  pull 2               _   _   _  |  _   _   _   R . .
  13  tow to 3             _   _   _  |  _   _   _   R . .
  14  push 3               _   _  /#\ |  _   _  ...  R . .
-- line 8: lift 3 empty
  15  raise 3              _   _  ... |  _   _  ...  R . .
  16  show 3               _   _  ... |  _   _  ...  R . .
  17  show 3               _   _  ... |  _   _  ...  R . .
  18  lower 3              _   _  /#\ |  _   _  ...  R . .
  19  let go 3             _   _  /#\ |  _   _  ...  R . .

5 gestures in 19 ticks.
Hidden moves run in 3 of them, and hold up the arms for 0.
The search explored 1 state, and at most 1 for one gesture.
