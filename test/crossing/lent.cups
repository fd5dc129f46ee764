table trap solid trap
turntable empty empty empty
cup 1 red
cup 3 empty
slide 1 2
lift 3 red
slide 2 1
lift 1 red
