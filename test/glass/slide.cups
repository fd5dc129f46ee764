table trap solid trap
turntable empty empty empty
cup 1 glass red blue
cup 3 green
slide 1 2
lift 2 red blue
