tick  near arm  far arm   audience    | under cups   turntable  hidden moves
   0                      /#\  _  /#\ | R..  _  R..  . . .
   1  reach 1             /#\  _  /#\ | R..  _  R..  . . .
-- line 5: slide 1 2
   2  pull 1               _   _  /#\ |  _   _  R..  . . .      near tows R
   3  tow to 2             _   _  /#\ |  _   _  R..  . . .      near tows R
   4  push 2    reach 3    _  /#\ /#\ |  _  R.. R..  . . .
-- line 6: lift 3 red
   5  rest 2    raise 3    _  /#\ R.. |  _  R.. R..  . . .
   6  rest 2    show 3     _  /#\ R.. |  _  R.. R..  . . .
   7  rest 2    show 3     _  /#\ R.. |  _  R.. R..  . . .
   8  rest 2    lower 3    _  /#\ /#\ |  _  R.. R..  . . .
-- line 7: slide 2 1
   9  pull 2    rest 3     _   _  /#\ |  _   _  R..  . . .      near tows R
  10  tow to 1  rest 3     _   _  /#\ |  _   _  R..  . . .      near tows R
  11  push 1    rest 3    /#\  _  /#\ | R..  _  R..  . . .
-- line 8: lift 1 red
  12  raise 1   rest 3    R..  _  /#\ | R..  _  R..  . . .
  13  show 1    rest 3    R..  _  /#\ | R..  _  R..  . . .
  14  show 1    rest 3    R..  _  /#\ | R..  _  R..  . . .
  15  lower 1   rest 3    /#\  _  /#\ | R..  _  R..  . . .
-- line 9: slide 3 2
  16  let go 1  pull 3    /#\  _   _  | R..  _   _   . . .      far tows R
  17            tow to 2  /#\  _   _  | R..  _   _   . . .      far tows R
  18            push 2    /#\ /#\  _  | R.. R..  _   . . .
  19            let go 2  /#\ /#\  _  | R.. R..  _   . . .

5 gestures in 19 ticks.
Hidden moves run in 0 of them, and hold up the arms for 0.
The search explored 0 states, and at most 0 for one gesture.
