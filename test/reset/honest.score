tick  near arm  far arm   audience    | under cups   turntable  hidden moves
   0                      /#\ /#\  _  | R.. ...  _   . . .
   1            go to 2   /#\ /#\  _  | R.. ...  _   . . .
   2  reach 1   reach 2   /#\ /#\  _  | R.. ...  _   . . .
-- line 5: swap 1 2
   3  pull 1    pull 2     _   _   _  |  _   _   _   . . .      near tows R
   4  tow to 2  tow to 1   _   _   _  |  _   _   _   . . .      near tows R
   5  push 2    push 1    /#\ /#\  _  | ... R..  _   . . .
-- line 6: lift 2 red
   6  raise 2   rest 1    /#\ R..  _  | ... R..  _   . . .
   7  show 2    rest 1    /#\ R..  _  | ... R..  _   . . .
   8  show 2    rest 1    /#\ R..  _  | ... R..  _   . . .
   9  lower 2   rest 1    /#\ /#\  _  | ... R..  _   . . .
-- line 7: swap 1 2
  10  pull 2    pull 1     _   _   _  |  _   _   _   . . .      near tows R
  11  tow to 1  tow to 2   _   _   _  |  _   _   _   . . .      near tows R
  12  push 1    push 2    /#\ /#\  _  | R.. ...  _   . . .
  13  let go 1  let go 2  /#\ /#\  _  | R.. ...  _   . . .
  14            go to 3   /#\ /#\  _  | R.. ...  _   . . .
-- line 8: reset
  15                      /#\ /#\  _  | R.. ...  _   . . .
  16  reach 1             /#\ /#\  _  | R.. ...  _   . . .
-- line 9: lift 1 red
  17  raise 1             R.. /#\  _  | R.. ...  _   . . .
  18  show 1              R.. /#\  _  | R.. ...  _   . . .
  19  show 1              R.. /#\  _  | R.. ...  _   . . .
  20  lower 1             /#\ /#\  _  | R.. ...  _   . . .
  21  let go 1            /#\ /#\  _  | R.. ...  _   . . .
-- line 10: reset
  22                      /#\ /#\  _  | R.. ...  _   . . .
-- line 11: reset
  23                      /#\ /#\  _  | R.. ...  _   . . .

7 gestures in 23 ticks.
Hidden moves run in 0 of them, and hold up the arms for 0.
The search explored 0 states, and at most 0 for one gesture.
