table trap solid trap
turntable empty empty empty
cup 1 red
lift 1 red
tap 1
slide 1 2
slide 2 3
lift 3 empty
