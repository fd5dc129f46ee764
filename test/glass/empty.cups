table trap solid trap
turntable empty empty empty
cup 3 red
cup 2 glass empty
tap 2
lift 2 empty
