table trap solid trap
turntable empty empty empty
cup 2 red
cup 3 empty
slide 2 1
lift 1 empty
slide 1 2
reset
lift 2 red
