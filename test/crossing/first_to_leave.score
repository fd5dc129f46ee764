tick  near arm  far arm   audience            | under cups           turntable  hidden moves
   0                      /#\ /#\ /#\  _   _  | R.. R.. ...  _   _   . . . . .
   1  go to 2   go to 4   /#\ /#\ /#\  _   _  | R.. R.. ...  _   _   . . . . .  1 opens
   2  reach 2   go to 3   /#\ /#\ /#\  _   _  | ... R.. ...  _   _   R . . . .  1 sinks R
-- line 6: slide 2 5
   3  pull 2    go to 2   /#\  _  /#\  _   _  | ...  _  ...  _   _   R . . . .  1 shuts, near tows R
   4  tow to 3  go to 1   /#\  _  /#\  _   _  | ...  _  ...  _   _   . R . . .  turn right, near tows R
   5  tow to 4            /#\  _  /#\  _   _  | ...  _  ...  _   _   . . R . .  turn right, near tows R
   6  tow to 5            /#\  _  /#\  _   _  | ...  _  ...  _   _   . . R . .  3 opens, near tows R
   7  push 5    reach 1   /#\  _  /#\  _  /#\ | ...  _  R..  _  R..  . . . . .  3 raises
-- line 7: slide 1 4
   8  let go 5  pull 1     _   _  /#\  _  /#\ |  _   _  R..  _  R..  . . . . .  3 shuts
   9  go to 4   tow to 2   _   _  /#\  _  /#\ |  _   _  R..  _  R..  . . . . .
  10  go to 3   tow to 3   _   _  /#\  _  /#\ |  _   _  R..  _  R..  . . . . .
  11            tow to 4   _   _  /#\  _  /#\ |  _   _  R..  _  R..  . . . . .
  12  reach 3   push 4     _   _  /#\ /#\ /#\ |  _   _  R.. ... R..  . . . . .
-- line 8: lift 3 red
  13  raise 3   let go 4   _   _  R.. /#\ /#\ |  _   _  R.. ... R..  . . . . .
  14  show 3               _   _  R.. /#\ /#\ |  _   _  R.. ... R..  . . . . .
  15  show 3               _   _  R.. /#\ /#\ |  _   _  R.. ... R..  . . . . .
  16  lower 3              _   _  /#\ /#\ /#\ |  _   _  R.. ... R..  . . . . .
  17  let go 3             _   _  /#\ /#\ /#\ |  _   _  R.. ... R..  . . . . .

3 gestures in 17 ticks.
Hidden moves run in 8 of them, and hold up the arms for 0.
The search explored 6 states, and at most 5 for one gesture.
