table trap solid trap
turntable empty empty blue
cup 1 red
cup 3 empty
lift 1 red
slide 1 2
lift 3 blue
slide 2 1
lift 1 red
