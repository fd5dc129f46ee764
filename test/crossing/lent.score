tick  near arm  far arm   audience    | under cups   turntable  hidden moves
   0                      /#\  _  /#\ | R..  _  ...  . . .
   1                      /#\  _  /#\ | R..  _  ...  . . .      1 opens
   2                      /#\  _  /#\ | ...  _  ...  R . .      1 sinks R
   3  reach 1             /#\  _  /#\ | ...  _  ...  R . .      1 shuts
-- line 5: slide 1 2 (after a wait of 2 ticks)
   4  pull 1               _   _  /#\ |  _   _  ...  . . R      turn left
   5  tow to 2             _   _  /#\ |  _   _  ...  . . R      3 opens
   6  push 2               _  /#\ /#\ |  _  ... R..  . . .      3 raises
   7  rest 2    reach 3    _  /#\ /#\ |  _  ... R..  . . .      3 shuts
-- line 6: lift 3 red (after a wait of 1 tick)
   8  rest 2    raise 3    _  /#\ R.. |  _  ... R..  . . .
   9  rest 2    show 3     _  /#\ R.. |  _  ... R..  . . .
  10  rest 2    show 3     _  /#\ R.. |  _  ... R..  . . .
  11  rest 2    lower 3    _  /#\ /#\ |  _  ... R..  . . .
-- line 7: slide 2 1
  12  pull 2    let go 3   _   _  /#\ |  _   _  R..  . . .      3 opens
  13  tow to 1             _   _  /#\ |  _   _  ...  . . R      3 sinks R
  14  push 1              /#\  _  /#\ | ...  _  ...  . . R      3 shuts
  15  rest 1              /#\  _  /#\ | ...  _  ...  R . .      turn right
  16  rest 1              /#\  _  /#\ | ...  _  ...  R . .      1 opens
  17  rest 1              /#\  _  /#\ | R..  _  ...  . . .      1 raises
  18  rest 1              /#\  _  /#\ | R..  _  ...  . . .      1 shuts
-- line 8: lift 1 red (after a wait of 4 ticks)
  19  raise 1             R..  _  /#\ | R..  _  ...  . . .
  20  show 1              R..  _  /#\ | R..  _  ...  . . .
  21  show 1              R..  _  /#\ | R..  _  ...  . . .
  22  lower 1             /#\  _  /#\ | R..  _  ...  . . .
  23  let go 1            /#\  _  /#\ | R..  _  ...  . . .

4 gestures in 23 ticks.
Hidden moves run in 14 of them, and hold up the arms for 7.
The search explored 8 states, and at most 4 for one gesture.
