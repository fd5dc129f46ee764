table trap solid solid trap
turntable empty empty empty empty
cup 1 red
cup 4 empty
slide 1 2
slide 4 3
slide 2 1
lift 3 red
