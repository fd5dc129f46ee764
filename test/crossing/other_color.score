tick  near arm  far arm   audience    | under cups   turntable  hidden moves
   0                      /#\  _  /#\ | R..  _  ...  . . B
   1  reach 1             /#\  _  /#\ | R..  _  ...  . . B      3 opens
-- line 5: lift 1 red
   2  raise 1             R..  _  /#\ | R..  _  B..  . . .      3 raises
   3  show 1              R..  _  /#\ | R..  _  B..  . . .      3 shuts
   4  show 1              R..  _  /#\ | R..  _  B..  . . .
   5  lower 1             /#\  _  /#\ | R..  _  B..  . . .
-- line 6: slide 1 2
   6  pull 1               _   _  /#\ |  _   _  B..  . . .      near tows R
   7  tow to 2             _   _  /#\ |  _   _  B..  . . .      near tows R
   8  push 2    reach 3    _  /#\ /#\ |  _  R.. B..  . . .
-- line 7: lift 3 blue
   9  rest 2    raise 3    _  /#\ B.. |  _  R.. B..  . . .
  10  rest 2    show 3     _  /#\ B.. |  _  R.. B..  . . .
  11  rest 2    show 3     _  /#\ B.. |  _  R.. B..  . . .
  12  rest 2    lower 3    _  /#\ /#\ |  _  R.. B..  . . .
-- line 8: slide 2 1
  13  pull 2    let go 3   _   _  /#\ |  _   _  B..  . . .      near tows R
  14  tow to 1             _   _  /#\ |  _   _  B..  . . .      near tows R
  15  push 1              /#\  _  /#\ | R..  _  B..  . . .
-- line 9: lift 1 red
  16  raise 1             R..  _  /#\ | R..  _  B..  . . .
  17  show 1              R..  _  /#\ | R..  _  B..  . . .
  18  show 1              R..  _  /#\ | R..  _  B..  . . .
  19  lower 1             /#\  _  /#\ | R..  _  B..  . . .
  20  let go 1            /#\  _  /#\ | R..  _  B..  . . .

5 gestures in 20 ticks.
Hidden moves run in 3 of them, and hold up the arms for 0.
The search explored 1 state, and at most 1 for one gesture.
