table trap solid trap
turntable empty empty empty
cup 1 glass red
cup 3 blue
swap 1 3
slide 3 2
lift 2 red and 1 blue
slide 2 3
swap 3 1
reset
