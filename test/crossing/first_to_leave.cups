table trap trap trap solid solid
turntable empty empty empty empty empty
cup 1 red
cup 2 red
cup 3 empty
slide 2 5
slide 1 4
lift 3 red
