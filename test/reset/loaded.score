tick  near arm  far arm   audience    | under cups   turntable  hidden moves
   0                       _  /#\ /#\ |  _  R.. ...  . . .
   1  go to 2              _  /#\ /#\ |  _  R.. ...  . . .
   2  reach 2              _  /#\ /#\ |  _  R.. ...  . . .
-- line 5: slide 2 1
   3  pull 2               _   _  /#\ |  _   _  ...  . . .      near tows R
   4  tow to 1             _   _  /#\ |  _   _  ...  . . .      near tows R
   5  push 1              /#\  _  /#\ | R..  _  ...  . . .
   6  rest 1              /#\  _  /#\ | R..  _  ...  . . .      1 opens
   7  rest 1              /#\  _  /#\ | ...  _  ...  R . .      1 sinks R
   8  rest 1              /#\  _  /#\ | ...  _  ...  R . .      1 shuts
-- line 6: lift 1 empty (after a wait of 3 ticks)
   9  raise 1             ...  _  /#\ | ...  _  ...  R . .
  10  show 1              ...  _  /#\ | ...  _  ...  R . .
  11  show 1              ...  _  /#\ | ...  _  ...  R . .
  12  lower 1             /#\  _  /#\ | ...  _  ...  R . .
  13  rest 1              /#\  _  /#\ | ...  _  ...  R . .      1 opens
  14  rest 1              /#\  _  /#\ | R..  _  ...  . . .      1 raises
  15  rest 1              /#\  _  /#\ | R..  _  ...  . . .      1 shuts
-- line 7: slide 1 2 (after a wait of 3 ticks)
  16  pull 1               _   _  /#\ |  _   _  ...  . . .      near tows R
  17  tow to 2             _   _  /#\ |  _   _  ...  . . .      near tows R
  18  push 2               _  /#\ /#\ |  _  R.. ...  . . .
  19  let go 2             _  /#\ /#\ |  _  R.. ...  . . .
  20  go to 1              _  /#\ /#\ |  _  R.. ...  . . .
-- line 8: reset
  21                       _  /#\ /#\ |  _  R.. ...  . . .
  22  go to 2              _  /#\ /#\ |  _  R.. ...  . . .
  23  reach 2              _  /#\ /#\ |  _  R.. ...  . . .
-- line 9: lift 2 red
  24  raise 2              _  R.. /#\ |  _  R.. ...  . . .
  25  show 2               _  R.. /#\ |  _  R.. ...  . . .
  26  show 2               _  R.. /#\ |  _  R.. ...  . . .
  27  lower 2              _  /#\ /#\ |  _  R.. ...  . . .
  28  let go 2             _  /#\ /#\ |  _  R.. ...  . . .

5 gestures in 28 ticks.
Hidden moves run in 6 of them, and hold up the arms for 6.
The search explored 2 states, and at most 1 for one gesture.
