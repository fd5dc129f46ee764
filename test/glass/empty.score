tick  near arm  far arm   audience    | under cups   turntable  hidden moves
   0                       _  ... /#\ |  _  ... R..  . . .
   1  go to 2              _  ... /#\ |  _  ... R..  . . .
   2  reach 2              _  ... /#\ |  _  ... R..  . . .
-- line 5: tap 2
   3  tap 2                _  ... /#\ |  _  ... R..  . . .
   4  tap 2                _  ... /#\ |  _  ... R..  . . .
   5  tap 2                _  ... /#\ |  _  ... R..  . . .
-- line 6: lift 2 empty
   6  raise 2              _  ... /#\ |  _  ... R..  . . .
   7  show 2               _  ... /#\ |  _  ... R..  . . .
   8  show 2               _  ... /#\ |  _  ... R..  . . .
   9  lower 2              _  ... /#\ |  _  ... R..  . . .
  10  let go 2             _  ... /#\ |  _  ... R..  . . .

2 gestures in 10 ticks.
Hidden moves run in 0 of them, and hold up the arms for 0.
The search explored 0 states, and at most 0 for one gesture.
