tick  near arm  far arm   audience        | under cups       turntable  hidden moves
   0                      /#\  _   _  /#\ | R..  _   _  ...  . . . .
   1                      /#\  _   _  /#\ | R..  _   _  ...  . . . .    1 opens
   2                      /#\  _   _  /#\ | ...  _   _  ...  R . . .    1 sinks R
   3  reach 1             /#\  _   _  /#\ | ...  _   _  ...  R . . .    1 shuts
-- line 5: slide 1 2 (after a wait of 2 ticks)
   4  pull 1               _   _   _  /#\ |  _   _   _  ...  . . . R    turn left
   5  tow to 2             _   _   _  /#\ |  _   _   _  ...  . . . R    4 opens
   6  push 2               _  /#\  _  /#\ |  _  ...  _  R..  . . . .    4 raises
   7  rest 2    reach 4    _  /#\  _  /#\ |  _  ...  _  R..  . . . .    4 shuts
-- line 6: slide 4 3 (after a wait of 1 tick)
   8  rest 2    pull 4     _  /#\  _   _  |  _  ...  _   _   . . . .    far tows R
   9  rest 2    tow to 3   _  /#\  _   _  |  _  ...  _   _   . . . .    far tows R
  10  rest 2    push 3     _  /#\ /#\  _  |  _  ... R..  _   . . . .
-- line 7: slide 2 1
  11  pull 2    rest 3     _   _  /#\  _  |  _   _  R..  _   . . . .
  12  tow to 1  rest 3     _   _  /#\  _  |  _   _  R..  _   . . . .
  13  push 1    rest 3    /#\  _  /#\  _  | ...  _  R..  _   . . . .
-- line 8: lift 3 red
  14  let go 1  raise 3   /#\  _  R..  _  | ...  _  R..  _   . . . .
  15            show 3    /#\  _  R..  _  | ...  _  R..  _   . . . .
  16            show 3    /#\  _  R..  _  | ...  _  R..  _   . . . .
  17            lower 3   /#\  _  /#\  _  | ...  _  R..  _   . . . .
  18            let go 3  /#\  _  /#\  _  | ...  _  R..  _   . . . .

4 gestures in 18 ticks.
Hidden moves run in 7 of them, and hold up the arms for 3.
The search explored 4 states, and at most 3 for one gesture.
