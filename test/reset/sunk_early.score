tick  near arm  far arm   audience   | under cups  turntable  hidden moves
   0                       _  /#\    |  _  ...     R .
   1            reach 2    _  /#\    |  _  ...     R .
-- line 4: slide 2 1
   2            pull 2     _   _     |  _   _      R .
   3            tow to 1   _   _     |  _   _      R .
   4            push 1    /#\  _     | ...  _      R .
   5            rest 1    /#\  _     | ...  _      R .        1 opens
   6            rest 1    /#\  _     | R..  _      . .        1 raises
   7            rest 1    /#\  _     | R..  _      . .        1 shuts
-- line 5: lift 1 red (after a wait of 3 ticks)
   8            raise 1   R..  _     | R..  _      . .
   9            show 1    R..  _     | R..  _      . .
  10            show 1    R..  _     | R..  _      . .
  11            lower 1   /#\  _     | R..  _      . .
  12            rest 1    /#\  _     | R..  _      . .        1 opens
  13            rest 1    /#\  _     | ...  _      R .        1 sinks R
  14            rest 1    /#\  _     | ...  _      R .        1 shuts
-- line 6: slide 1 2 (after a wait of 3 ticks)
  15            pull 1     _   _     |  _   _      R .
  16            tow to 2   _   _     |  _   _      R .
  17            push 2     _  /#\    |  _  ...     R .
-- line 7: slide 2 1
  18            pull 2     _   _     |  _   _      R .
  19            tow to 1   _   _     |  _   _      R .
  20            push 1    /#\  _     | ...  _      R .
-- line 8: tap 1
  21            tap 1     /#\  _     | ...  _      R .
  22            tap 1     /#\  _     | ...  _      R .
  23            tap 1     /#\  _     | ...  _      R .
-- line 9: slide 1 2
  24            pull 1     _   _     |  _   _      R .
  25            tow to 2   _   _     |  _   _      R .
  26            push 2     _  /#\    |  _  ...     R .
  27            let go 2   _  /#\    |  _  ...     R .
-- line 10: reset
  28                       _  /#\    |  _  ...     R .

7 gestures in 28 ticks.
Hidden moves run in 6 of them, and hold up the arms for 6.
The search explored 2 states, and at most 1 for one gesture.
