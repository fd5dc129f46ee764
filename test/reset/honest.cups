table trap trap trap
turntable empty empty empty
cup 1 red
cup 2 empty
swap 1 2
lift 2 red
swap 1 2
reset
lift 1 red
reset
reset
