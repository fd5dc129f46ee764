tick  near arm  far arm   audience    | under cups   turntable  hidden moves
   0                      R..  _  /#\ | R..  _  B..  . . .
   1  reach 1   reach 3   R..  _  /#\ | R..  _  B..  . . .
-- line 5: swap 1 3
   2  pull 1    pull 3     _   _   _  |  _   _   _   . . .      near tows R, far tows B
   3  tow to 2  tow to 2   _   _   _  |  _   _   _   . . .      near tows R, far tows B
   4  tow to 3  tow to 1   _   _   _  |  _   _   _   . . .      near tows R, far tows B
   5  push 3    push 1    /#\  _  R.. | B..  _  R..  . . .
-- line 6: slide 3 2
   6  pull 3    rest 1    /#\  _   _  | B..  _   _   . . .      near tows R
   7  tow to 2  rest 1    /#\  _   _  | B..  _   _   . . .      near tows R
   8  push 2    rest 1    /#\ R..  _  | B.. R..  _   . . .
-- line 7: lift 2 red and 1 blue
   9  raise 2   raise 1   B.. R..  _  | B.. R..  _   . . .
  10  show 2    show 1    B.. R..  _  | B.. R..  _   . . .
  11  show 2    show 1    B.. R..  _  | B.. R..  _   . . .
  12  lower 2   lower 1   /#\ R..  _  | B.. R..  _   . . .
-- line 8: slide 2 3
  13  pull 2    rest 1    /#\  _   _  | B..  _   _   . . .      near tows R
  14  tow to 3  rest 1    /#\  _   _  | B..  _   _   . . .      near tows R
  15  push 3    rest 1    /#\  _  R.. | B..  _  R..  . . .
-- line 9: swap 3 1
  16  pull 3    pull 1     _   _   _  |  _   _   _   . . .      near tows R, far tows B
  17  tow to 2  tow to 2   _   _   _  |  _   _   _   . . .      near tows R, far tows B
  18  tow to 1  tow to 3   _   _   _  |  _   _   _   . . .      near tows R, far tows B
  19  push 1    push 3    R..  _  /#\ | R..  _  B..  . . .
  20  let go 1  let go 3  R..  _  /#\ | R..  _  B..  . . .
-- line 10: reset
  21                      R..  _  /#\ | R..  _  B..  . . .

6 gestures in 21 ticks.
Hidden moves run in 0 of them, and hold up the arms for 0.
The search explored 0 states, and at most 0 for one gesture.
