tick  near arm  far arm   audience    | under cups   turntable  hidden moves
   0                      /#\ /#\ /#\ | RRR ... ...  . . .
   1  reach 1   go to 2   /#\ /#\ /#\ | RRR ... ...  . . .
-- line 6: lift 1 red red red
   2  raise 1             RRR /#\ /#\ | RRR ... ...  . . .
   3  show 1              RRR /#\ /#\ | RRR ... ...  . . .
   4  show 1              RRR /#\ /#\ | RRR ... ...  . . .
   5  lower 1   reach 2   /#\ /#\ /#\ | RRR ... ...  . . .
-- line 7: swap 1 2
   6  pull 1    pull 2     _   _  /#\ |  _   _  ...  . . .      near tows RRR
   7  tow to 2  tow to 1   _   _  /#\ |  _   _  ...  . . .      near tows RRR
   8  push 2    push 1    /#\ /#\ /#\ | ... RRR ...  . . .
   9  let go 2  let go 1  /#\ /#\ /#\ | ... RRR ...  . . .
  10  go to 3   go to 2   /#\ /#\ /#\ | ... RRR ...  . . .
  11  reach 3   reach 2   /#\ /#\ /#\ | ... RRR ...  . . .
-- line 8: swap 2 3
  12  pull 3    pull 2    /#\  _   _  | ...  _   _   . . .      far tows RRR
  13  tow to 2  tow to 3  /#\  _   _  | ...  _   _   . . .      far tows RRR
  14  push 2    push 3    /#\ /#\ /#\ | ... ... RRR  . . .
-- line 9: lift 3 red red red
  15  let go 2  raise 3   /#\ /#\ RRR | ... ... RRR  . . .
  16            show 3    /#\ /#\ RRR | ... ... RRR  . . .
  17            show 3    /#\ /#\ RRR | ... ... RRR  . . .
  18            lower 3   /#\ /#\ /#\ | ... ... RRR  . . .
  19            let go 3  /#\ /#\ /#\ | ... ... RRR  . . .

4 gestures in 19 ticks.
Hidden moves run in 0 of them, and hold up the arms for 0.
The search explored 0 states, and at most 0 for one gesture.
