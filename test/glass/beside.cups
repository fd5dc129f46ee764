table trap solid
turntable empty empty
cup 1 red
cup 2 glass blue
lift 1 red
tap 2
lift 1 empty
